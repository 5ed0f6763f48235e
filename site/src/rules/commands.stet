// What a person can do to the simulation.
import ./cluster { Cluster, has_added }
import ./fleet
import ./model { Order, Quote, Replica, Resizing, Workload, Zone }
import ./plans
import ./quotes
import ./simulation { Series, Simulation }

pub type Command =
  | deploy(workload: Workload, copies: Int)
  | scale_down(workload_name: Text)
  | resize(Resizing)
  | delete(workload_name: Text)
  | fail_zone(Zone)
  | restore_zone(Zone)
  | drain(host: Int)
  | retire(host: Int)
  | reopen(host: Int)
  | add_machine(Order)
  | start_leak(name: Text)
  | fix_leak(name: Text)
  | move(name: Text, host: Int)
  | make_room(name: Text)
  | accept(Quote)
  | stop_plan

pub fn apply(edit simulation: Simulation, command: Command) {
  // A command only touches the copies that it's about.
  claim every name, was in old simulation.cluster.replicas {
    is_outcome(command, old simulation.cluster, was, simulation.cluster.replicas.get(name))
  }

  // Scaling down takes one copy at most.
  claim if command is :scale_down(_) {
    loses_one_at_most(old simulation.cluster, simulation.cluster)
  }

  // Only a deployment adds a copy.
  claim every name, now in simulation.cluster.replicas {
    (old simulation.cluster.replicas).has(name)
      or (command is :deploy(workload, _) and now == Replica { name, workload })
  }

  // She gets just the machines that she asks for.
  claim match command {
    :add_machine(order) => has_added(old simulation.cluster, [order], simulation.cluster)
    :accept(quote) => has_added(old simulation.cluster, quote.orders, simulation.cluster)
    else => identical(simulation.cluster.machines, old simulation.cluster.machines)
  }

  // An outage, an emptying, a retirement or a leak starts and ends when it's asked to, and only
  // then. A leak also goes with its copy.
  claim every zone: Zone {
    simulation.cluster.failed_zones.has(zone)
      == (command == :fail_zone(zone)
        or ((old simulation.cluster.failed_zones).has(zone) and command != :restore_zone(zone)))
  }

  claim every host in 0..simulation.cluster.machines.size {
    simulation.cluster.draining.has(host)
      == (command == :drain(host)
        or command == :retire(host)
        or ((old simulation.cluster.draining).has(host) and command != :reopen(host)))
  }

  claim every host in 0..simulation.cluster.machines.size {
    simulation.cluster.retiring.has(host)
      == (command == :retire(host)
        or ((old simulation.cluster.retiring).has(host) and command != :reopen(host)))
  }

  claim every name, _ in simulation.cluster.replicas {
    simulation.leaking.has(name)
      == (command == :start_leak(name)
        or ((old simulation.leaking).has(name) and command != :fix_leak(name)))
  }

  claim every name in simulation.leaking {
    ((old simulation.leaking).has(name) or command == :start_leak(name))
      and (simulation.cluster.replicas.has(name) or not (old simulation.cluster.replicas).has(name))
  }

  // The moves that get under way are those that were offered, and none outlives another command.
  claim match simulation.under_way {
    some(series) => series.made == 0 and match (command, series.kind) {
      (:make_room(name), :plan) => plans.propose(old simulation.cluster, name) == series.moves
      (:accept(quote), :quote) => quote.moves == series.moves
      else => false
    }
    none => command is not :make_room(_) | :accept(_)
  }

  // An accepted quote's moves can all be made, and lead to the cluster that its preview showed.
  claim if command is :accept(quote) {
    leads_to_preview(old simulation.cluster, quote, simulation.cluster)
  }

  simulation.record(:commanded(command))

  // A series of moves was only checked against the cluster as it was, so any command ends it.
  was_under_way = simulation.under_way.take() is not none
  if was_under_way and command != :stop_plan { simulation.record(:plan_dropped) }

  owned = simulation.cluster.owned_hosts()
  match command {
    :deploy(workload, copies) => for _ in 0..copies {
      fleet.add_copy(edit simulation.cluster, workload)
    }
    :scale_down(workload_name) => scale_down(edit simulation, workload_name)
    :resize(resizing) => simulation.cluster.resize(resizing) catch _ {
      panic("the page offered a size that a machine has no room for")
    }
    :delete(workload_name) => delete(edit simulation, workload_name)
    :fail_zone(zone) => simulation.cluster.fail_zone(zone)
    :restore_zone(zone) => simulation.cluster.restore_zone(zone)
    :drain(host) => simulation.cluster.drain(host)
    :retire(host) => simulation.cluster.retire(host) catch _ {
      panic("the page offered to retire a zone's last machine")
    }
    :reopen(host) => simulation.cluster.reopen(host)
    :add_machine(order) => simulation.cluster.add_machine(order) catch _ {
      panic("the page offered a zone that takes no machine")
    }
    :start_leak(name) => simulation.leaking.add(name)
    :fix_leak(name) => fix_leak(edit simulation, name)
    :move(name, host) => simulation.cluster.place(name, host) catch _ {
      panic("the page offered a machine that refuses")
    }
    :make_room(name) => make_room(edit simulation, name)
    :accept(quote) => accept(edit simulation, quote)
    :stop_plan => {}
  }

  simulation.record_departures(owned)
}

// Whether a command may turn the copy `was` into `now`, which is none if it has been deleted.
spec fn is_outcome(command: Command, cluster: Cluster, was: Replica, now: Replica?) -> Bool {
  match command {
    :scale_down(workload_name) => now == was or (now is none and was.workload.name == workload_name)
    :resize(resizing) => now == was.resized(resizing)
    :delete(workload_name) if was.workload.name == workload_name => now is none
    :fail_zone(zone) if cluster.zone_of(was) == zone => now == was.stopped()
    :fix_leak(name) if was.name == name => now == Replica { ..was, leaked: 0 }
    :move(name, host) if was.name == name => now == Replica { ..was, host }
    else => now == was
  }
}

spec fn leads_to_preview(before: Cluster, quote: Quote, now: Cluster) -> Bool {
  opaque
  quotes.preview(before, quote) is some(shown)
    and plans.rehearse(now, quote.moves) is some(after)
    and identical(after, shown)
}

spec fn loses_one_at_most(before: Cluster, after: Cluster) -> Bool {
  every one, _ in before.replicas {
    every other, _ in before.replicas {
      one == other or after.replicas.has(one) or after.replicas.has(other)
    }
  }
}

fn make_room(edit simulation: Simulation, name: Str) {
  moves = plans.propose(simulation.cluster, name) else panic("no plan was on offer")
  simulation.under_way = Series { kind: :plan, moves }
}

fn accept(edit simulation: Simulation, quote: Quote) {
  claim leads_to_preview(old simulation.cluster, quote, simulation.cluster)
  claim quotes.has_only_added(old simulation.cluster, quote.orders, simulation.cluster)
  claim simulation.under_way is some(series)
    and series.kind == :quote
    and series.moves == quote.moves
    and series.made == 0
  claim identical(simulation.leaking, old simulation.leaking)

  if quotes.preview(simulation.cluster, quote) is none { panic("the quote is out of date") }
  simulation.cluster =
    quotes.with_machines(simulation.cluster, quote.orders) else panic("it had a preview")
  simulation.under_way = Series { kind: :quote, moves: quote.moves }
}

// A copy that's waiting goes before one that's running, and otherwise the newest does.
fn scale_down(edit simulation: Simulation, workload_name: Str) {
  copies = fleet.copies_of(simulation.cluster, workload_name)
  spare = copies.last_where(replica => not replica.is_running()) else copies.last() else return
  remove(edit simulation, spare.name)
}

fn delete(edit simulation: Simulation, workload_name: Str) {
  claim every name, was in old simulation.cluster.replicas {
    simulation.cluster.replicas.get(name)
      == if was.workload.name == workload_name { none } else { some(was) }
  }

  claim has_only_removed(old simulation, simulation)

  copies = fleet.copies_of(simulation.cluster, workload_name)
  for at, replica in copies {
    invariant has_only_removed(old simulation, simulation)
    invariant every name, was in old simulation.cluster.replicas {
      simulation.cluster.replicas.get(name) == if copies[..at].has(was) { none } else { some(was) }
    }

    remove(edit simulation, replica.name)
  }
}

// Whether no copy has been added, and just the leaks of those that have gone have ended.
spec fn has_only_removed(before: Simulation, after: Simulation) -> Bool {
  every name: Text {
    (was_there, is_there) = (before.cluster.replicas.has(name), after.cluster.replicas.has(name))
    (was_there or not is_there)
      and after.leaking.has(name) == (before.leaking.has(name) and was_there == is_there)
  }
}

fn remove(edit simulation: Simulation, name: Str) {
  simulation.leaking.swap_remove(name)
  simulation.cluster.remove(name)
}

fn fix_leak(edit simulation: Simulation, name: Str) {
  simulation.leaking.swap_remove(name)
  simulation.cluster.release_leak(name)
}
