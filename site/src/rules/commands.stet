// What a person can do to the simulation.
import ./fleet
import ./model { Workload, Zone }
import ./plans
import ./simulation { Simulation }

pub type Command =
  | deploy(workload: Workload, copies: Int)
  | scale_down(workload_name: Text)
  | delete(workload_name: Text)
  | fail_zone(Zone)
  | restore_zone(Zone)
  | drain(host: Int)
  | reopen(host: Int)
  | start_leak(name: Text)
  | fix_leak(name: Text)
  | move(name: Text, host: Int)
  | make_room(name: Text)
  | stop_plan

pub fn apply(edit simulation: Simulation, command: Command) {
  simulation.record(:commanded(command))

  // A plan was only checked against the cluster as it was, so any command ends it.
  if not simulation.plan.is_empty() and command != :stop_plan { simulation.record(:plan_dropped) }
  simulation.end_plan()

  match command {
    :deploy(workload, copies) => for _ in 0..copies {
      fleet.add_copy(edit simulation.cluster, workload)
    }
    :scale_down(workload_name) => scale_down(edit simulation, workload_name)
    :delete(workload_name) => delete(edit simulation, workload_name)
    :fail_zone(zone) => simulation.cluster.fail_zone(zone)
    :restore_zone(zone) => simulation.cluster.restore_zone(zone)
    :drain(host) => simulation.cluster.drain(host)
    :reopen(host) => simulation.cluster.reopen(host)
    :start_leak(name) => simulation.leaking.add(name)
    :fix_leak(name) => fix_leak(edit simulation, name)
    :move(name, host) => simulation.cluster.place(name, host) catch _ {
      panic("the page offered a machine that refuses")
    }
    :make_room(name) =>
      simulation.plan = plans.propose(simulation.cluster, name) else panic("no plan was on offer")
    :stop_plan => {}
  }
}

// A copy that's waiting goes before one that's running, and otherwise the newest does.
fn scale_down(edit simulation: Simulation, workload_name: Str) {
  copies = fleet.copies_of(simulation.cluster, workload_name)
  spare = copies.last_where(replica => not replica.is_running()) else copies.last() else return
  remove(edit simulation, spare.name)
}

fn delete(edit simulation: Simulation, workload_name: Str) {
  for replica in fleet.copies_of(simulation.cluster, workload_name) {
    remove(edit simulation, replica.name)
  }
}

fn remove(edit simulation: Simulation, name: Str) {
  simulation.leaking.swap_remove(name)
  simulation.cluster.remove(name)
}

fn fix_leak(edit simulation: Simulation, name: Str) {
  simulation.leaking.swap_remove(name)
  simulation.cluster.release_leak(name)
}
