// Which copy runs on which machine. Only this file can change a Cluster, and it's proved to keep
// the claims below, so no scheduler, plan or handler can produce one that breaks them.
import ./model { Machine, Order, Replica, Resizing, Resources, Workload, Zone }

pub const max_zone_size = 6

pub data Refused {}

pub type Cluster {
  // A machine that has left stays in this list, so its position and its name are never reused.
  pub readonly machines: List<Machine>,
  pub readonly replicas: Map<Text, Replica> = Map(),
  pub readonly failed_zones: Set<Zone> = Set(),
  pub readonly draining: Set<Int> = Set(),
  // Those of these that hold no copy have left.
  pub readonly retiring: Set<Int> = Set(),
}
  // A copy only runs on a machine that exists, in a zone that's up.
  claim every _, replica in @replicas {
    if replica.host is some(host) {
      0 <= host < @machines.size and not @failed_zones.has(@machines[host].zone)
    }
  }
  // Reservations on a machine never exceed its capacity.
  claim every host, machine in @machines {
    cpu_on(@replicas, host) <= machine.cpu and memory_on(@replicas, host) <= machine.memory
  }
  // Copies that are marked to stay apart never share a zone.
  claim every name, one in @replicas {
    every other_name, other in @replicas {
      if name != other_name
          and one.workload.name == other.workload.name
          and one.workload.stays_apart {
        if one.host is some(here) and other.host is some(there) {
          @machines[here].zone != @machines[there].zone
        }
      }
    }
  }
  // A workload's copies all have the same size, priority and mark.
  claim every _, one in @replicas {
    every _, other in @replicas { one.workload.agrees_with(other.workload) }
  }
  // A copy that waits has its usual size.
  claim every _, replica in @replicas { replica.host is not none or replica.leaked == 0 }
  // Nobody loses a machine for nothing. Short of a kill, an outage or a deletion, a copy that stops
  // has made way for one of strictly higher priority, which has just arrived or grown there.
  claim every pub method except [kill, fail_zone, remove] {
    every name, was in old @replicas {
      if was.host is not none and @replicas.get(name)?.host is none {
        any winner, now in @replicas {
          now.host == was.host
            and now.workload.priority.rank > was.workload.priority.rank
            and (old @replicas).get(winner) is some(earlier)
            and (earlier.host != now.host or earlier.leaked < now.leaked)
        }
      }
    }
  }
  // A retiring machine takes no work, and its zone keeps one that isn't retiring.
  claim every host in @retiring { @draining.has(host) }
  claim every host in @retiring {
    0 <= host < @machines.size and has_successor(@machines, @retiring, host)
  }
  // A machine that has left never comes back, and no copy is ever on it.
  claim every pub method {
    every host in old @retiring {
      if is_vacant(old @replicas, host) { @retiring.has(host) and is_vacant(@replicas, host) }
    }
  }
  // No copy appears, vanishes, or changes its size, its priority or its mark along the way.
  claim every method except [add, remove, resize] { has_same_copies(old @replicas, @replicas) }
  claim every method except [fail_zone, restore_zone] {
    identical(@failed_zones, old @failed_zones)
  }
  claim every method except [drain, retire, reopen] { identical(@draining, old @draining) }
  claim every method except [retire, reopen] { identical(@retiring, old @retiring) }
  claim every method except [add_machine] { identical(@machines, old @machines) }
  claim every host in @draining { 0 <= host < @machines.size }
  claim every name, replica in @replicas { replica.name == name }

pub spec fn cpu_on(replicas: Map<Text, Replica>, host: Int) -> Int {
  replicas.values().sum(replica => if replica.host == host { replica.workload.cpu } else { 0 })
}

pub spec fn memory_on(replicas: Map<Text, Replica>, host: Int) -> Int {
  replicas.values()
    .sum(replica => if replica.host == host { replica.workload.memory + replica.leaked } else { 0 })
}

// What a machine's copies would reserve if they all stayed through a resizing, leaks and all.
spec fn cpu_after(replicas: Map<Text, Replica>, resizing: Resizing, host: Int) -> Int {
  replicas.values().sum(replica => if replica.host != host {
    0
  } else if replica.workload.name == resizing.workload.name {
    resizing.cpu
  } else {
    replica.workload.cpu
  })
}

spec fn memory_after(replicas: Map<Text, Replica>, resizing: Resizing, host: Int) -> Int {
  replicas.values().sum(replica => if replica.host != host {
    0
  } else if replica.workload.name == resizing.workload.name {
    resizing.memory + replica.leaked
  } else {
    replica.workload.memory + replica.leaked
  })
}

spec fn has_room_to_resize(cluster: Cluster, resizing: Resizing) -> Bool {
  every host, machine in cluster.machines {
    cpu_after(cluster.replicas, resizing, host) <= machine.cpu
      and memory_after(cluster.replicas, resizing, host) <= machine.memory
  }
}

// Whether a copy may go to a machine as things stand.
pub spec fn can_go(cluster: Cluster, replica: Replica, host: Int) -> Bool {
  machine = cluster.machines[host]
  replica.host != host
    and is_allowed(cluster, replica, host)
    and cpu_on(cluster.replicas, host) + replica.workload.cpu <= machine.cpu
    and memory_on(cluster.replicas, host) + replica.workload.memory + replica.leaked
      <= machine.memory
}

// Whether a machine is open, and has no sibling in its zone that the copy must avoid.
pub spec fn is_allowed(cluster: Cluster, replica: Replica, host: Int) -> Bool {
  machine = cluster.machines[host]
  not cluster.failed_zones.has(machine.zone)
    and not cluster.draining.has(host)
    and every _, other in cluster.replicas {
      if replica.must_avoid(other) and other.host is some(there) {
        cluster.machines[there].zone != machine.zone
      }
    }
}

// Whether a copy runs on a machine that has no memory left, and no lesser work to evict.
pub spec fn is_out_of_memory(cluster: Cluster, replica: Replica) -> Bool {
  replica.host is some(host)
    and memory_on(cluster.replicas, host) == cluster.machines[host].memory
    and every _, other in cluster.replicas {
      other.host != host or other.workload.priority.rank >= replica.workload.priority.rank
    }
}

pub spec fn has_same_copies(before: Map<Text, Replica>, after: Map<Text, Replica>) -> Bool {
  every name: Text { after.get(name)?.workload == before.get(name)?.workload }
}

pub spec fn is_vacant(replicas: Map<Text, Replica>, host: Int) -> Bool {
  every _, replica in replicas { replica.host != host }
}

pub spec fn is_gone(cluster: Cluster, host: Int) -> Bool {
  cluster.retiring.has(host) and is_vacant(cluster.replicas, host)
}

// Whether a machine's zone has another that isn't retiring.
spec fn has_successor(machines: [Machine], retiring: Set<Int>, host: Int) -> Bool {
  any other, machine in machines {
    other != host and machine.zone == machines[host].zone and not retiring.has(other)
  }
}

pub spec fn may_add_to(cluster: Cluster, zone: Zone) -> Bool {
  not cluster.failed_zones.has(zone) and size_of(cluster, zone) < 6
}

pub spec fn size_of(cluster: Cluster, zone: Zone) -> Int {
  range_list(0, cluster.machines.size)
    .count(host => cluster.machines[host].zone == zone and not is_gone(cluster, host))
}

pub spec fn bill(cluster: Cluster) -> Int {
  range_list(0, cluster.machines.size).sum(host => charge(cluster, host))
}

pub spec fn charge(cluster: Cluster, host: Int) -> Int {
  machine = cluster.machines.get(host) else return 0
  if is_gone(cluster, host) { 0 } else { machine.price }
}

// Whether the machines are the old ones, in their old positions, and then just those ordered.
pub spec fn has_added(before: Cluster, orders: [Order], after: Cluster) -> Bool {
  after.machines.size == before.machines.size + orders.size
    and (every host, machine in before.machines { after.machines[host] == machine })
    and every i, order in orders {
      is_as_ordered(after.machines[before.machines.size + i], order)
    }
}

spec fn is_as_ordered(machine: Machine, order: Order) -> Bool {
  machine.zone == order.zone
    and machine.cpu == order.size.cpu
    and machine.memory == order.size.memory
    and machine.price == order.size.price
}

pub spec fn changes_only(was: Cluster, now: Cluster, name: Str) -> Bool {
  identical(now.machines, was.machines)
    and identical(now.failed_zones, was.failed_zones)
    and identical(now.draining, was.draining)
    and identical(now.retiring, was.retiring)
    and every other: Text {
      other == name or now.replicas.get(other) == was.replicas.get(other)
    }
}

// Apart from the named copy, each is either untouched, or has strictly lower priority and was sent
// from that copy's machine to wait.
spec fn evicts_only_lesser(before: Cluster, after: Cluster, name: Str, host: Int) -> Bool {
  every other, was in before.replicas {
    if other != name and after.replicas.get(other) != was {
      was.host == host
        and was.workload.priority.rank < before.replicas[name].workload.priority.rank
        and after.replicas.get(other) == was.stopped()
    }
  }
}

spec fn stops_just(before: Cluster, after: Cluster, victims: [Text]) -> Bool {
  every name, was in before.replicas {
    victims.has(name) == (was.host is not none and after.replicas.get(name)?.host is none)
  }
}

pub fn Cluster.new(take machines: List<Machine>) -> Cluster { Cluster { machines } }

// This includes the machines that have left, which are closed and empty.
pub fn Cluster.hosts(self) -> List<Int> { List.filled_by(@machines.size, host => host) }

pub fn Cluster.has_left(self, host: Int) -> Bool {
  claim result == is_gone(self, host)

  @retiring.has(host) and @replicas.all((_, replica) => replica.host != host)
}

// The machines that are on the board and the bill.
pub fn Cluster.owned_hosts(self) -> List<Int> { @hosts().filter(host => not @has_left(host)) }

pub fn Cluster.zone_size(self, zone: Zone) -> Int {
  claim result == size_of(self, zone)

  @owned_hosts().count(host => @machines[host].zone == zone)
}

pub fn Cluster.monthly_cost(self) -> Int {
  claim result == bill(self)

  @owned_hosts().sum(host => @machines[host].price)
}

pub fn Cluster.reserved(self, host: Int) -> Resources {
  claim result.cpu == cpu_on(@replicas, host) and result.memory == memory_on(@replicas, host)

  var total = Resources {}
  for _, replica in @replicas {
    if replica.host == host { total = total.plus(replica.needs()) }
  }

  total
}

pub fn Cluster.free(self, host: Int) -> Resources {
  @machines[host].capacity().minus(@reserved(host))
}

pub fn Cluster.residents(self, host: Int) -> List<Replica> {
  @replicas.filter_map((_, replica) => if replica.host == host { replica } else { none })
}

pub fn Cluster.is_down(self, host: Int) -> Bool { @failed_zones.has(@machines[host].zone) }

// Whether a machine takes new work.
pub fn Cluster.is_open(self, host: Int) -> Bool { not @is_down(host) and not @draining.has(host) }

pub fn Cluster.open_hosts(self) -> List<Int> { @hosts().filter(host => @is_open(host)) }

pub fn Cluster.zone_of(self, replica: Replica) -> Zone? { @machines[try replica.host].zone }

// Whether a machine would take this copy, if it had the room.
pub fn Cluster.allows(self, replica: Replica, host: Int) -> Bool {
  require 0 <= host < @machines.size
  claim result == is_allowed(self, replica, host)

  @is_open(host) and not @bars(replica, @machines[host].zone)
}

// Whether a zone has a sibling that this copy must avoid.
pub fn Cluster.bars(self, replica: Replica, zone: Zone) -> Bool {
  @replicas.any((_, other) => replica.must_avoid(other) and @zone_of(other) == zone)
}

pub fn Cluster.accepts(self, replica: Replica, host: Int) -> Bool {
  require 0 <= host < @machines.size
  claim result == can_go(self, replica, host)

  replica.host != host and @allows(replica, host) and replica.needs().fits_in(@free(host))
}

// Adds a copy that waits to be placed. It has to have a new name, and be just like its siblings.
pub fn Cluster.add(edit self, name: Str, workload: Workload) {
  require not @replicas.has(name)
  require @replicas.all((_, other) => workload.agrees_with(other.workload))
  claim @replicas.get(name) == Replica { name, workload, host: none, leaked: 0 }
  claim changes_only(old self, self, name)

  @replicas[name] = Replica { name, workload }
}

pub fn Cluster.remove(edit self, name: Str) {
  claim not @replicas.has(name)
  claim changes_only(old self, self, name)

  @replicas.retain((other, _) => other != name)
}

// How far over its capacity a resizing would take a machine. An amount is negative if it has spare.
pub fn Cluster.excess(self, resizing: Resizing, host: Int) -> Resources {
  require 0 <= host < @machines.size
  claim result.cpu == cpu_after(@replicas, resizing, host) - @machines[host].cpu
  claim result.memory == memory_after(@replicas, resizing, host) - @machines[host].memory

  var total = Resources {}
  for _, replica in @replicas {
    if replica.host == host { total = total.plus(replica.resized(resizing).needs()) }
  }

  total.minus(@machines[host].capacity())
}

// The machines that couldn't hold their copies after a resizing.
pub fn Cluster.outgrown_hosts(self, resizing: Resizing) -> List<Int> {
  claim result.is_empty() == has_room_to_resize(self, resizing)
  claim every host: Int {
    result.has(host)
      == (0 <= host < @machines.size
        and (cpu_after(@replicas, resizing, host) > @machines[host].cpu
          or memory_after(@replicas, resizing, host) > @machines[host].memory))
  }

  @hosts().filter(host => not @excess(resizing, host).fits_in(Resources {}))
}

// Gives all of a workload's copies a new size where they are, or else changes nothing.
pub fn Cluster.resize(edit self, resizing: Resizing) {
  require @replicas.all((_, other) => resizing.workload.agrees_with(other.workload))
  claim succeeds == has_room_to_resize(old self, resizing)
  claim if fails { identical(self, old self) }
  claim @replicas.keys() == (old @replicas).keys()
  claim if succeeds {
    every name, was in old @replicas { @replicas.get(name) == was.resized(resizing) }
  }

  // No copy is stopped or moved, and no other workload is touched.
  claim every name, was in old @replicas {
    @replicas.get(name) is some(now)
      and now.host == was.host
      and (now == was or was.workload.name == resizing.workload.name)
  }

  // She can always ask for less, however full the machines are.
  claim if resizing.cpu <= resizing.workload.cpu and resizing.memory <= resizing.workload.memory {
    succeeds
  }

  prove if resizing.cpu <= resizing.workload.cpu and resizing.memory <= resizing.workload.memory {
    every host in 0..@machines.size {
      cpu_after(@replicas, resizing, host) <= cpu_on(@replicas, host)
        and memory_after(@replicas, resizing, host) <= memory_on(@replicas, host)
    }
  }

  if not @outgrown_hosts(resizing).is_empty() { fail Refused {} }
  resize_all(edit @replicas, resizing)
}

fn resize_all(edit replicas: Map<Text, Replica>, resizing: Resizing) {
  claim replicas.keys() == (old replicas).keys()
  claim every name, was in old replicas { replicas.get(name) == was.resized(resizing) }
  claim every host: Int {
    cpu_on(replicas, host) == cpu_after(old replicas, resizing, host)
      and memory_on(replicas, host) == memory_after(old replicas, resizing, host)
  }

  for _, edit replica in replicas { replica = replica.resized(resizing) }
}

// Starts a waiting copy on a machine, or moves a running one there.
pub fn Cluster.place(edit self, name: Str, host: Int) {
  require @replicas.has(name) and 0 <= host < @machines.size
  claim succeeds == can_go(old self, old @replicas[name], host)
  claim if fails {
    identical(self, old self)
  } else {
    @replicas[name] == Replica { ..old @replicas[name], host }
  }

  claim changes_only(old self, self, name)
  claim @replicas.keys() == (old @replicas).keys()

  if not @accepts(@replicas[name], host) { fail Refused {} }
  @replicas[name].host = host
}

// Stops a copy that has run out of memory, and refuses to stop any other.
pub fn Cluster.kill(edit self, name: Str) {
  require @replicas.has(name)
  claim succeeds == is_out_of_memory(old self, old @replicas[name])
  claim if fails {
    identical(self, old self)
  } else {
    @replicas[name] == (old @replicas[name]).stopped()
  }

  claim changes_only(old self, self, name)

  replica = @replicas[name]
  host = replica.host else fail Refused {}
  has_lesser_work = @replicas.any((_, other) => other.host == host and replica.outranks(other))
  if @free(host).memory > 0 or has_lesser_work { fail Refused {} }
  @stop(name)
}

// Sends a copy back to wait. It gives up all that it had reserved, including any leak.
fn Cluster.stop(edit self, name: Str) {
  require @replicas.has(name)
  claim @replicas.get(name) == (old @replicas[name]).stopped()
  claim changes_only(old self, self, name)
  claim @replicas.keys() == (old @replicas).keys()

  @replicas[name] = @replicas[name].stopped()
}

// What the cluster would be if `victims` made way for a copy on a machine. It's only a trial, which
// the caller throws away unless the copy then fits.
fn Cluster.without(self, victims: [Text], evictor: Replica, host: Int) -> Cluster {
  claim if succeeds { identical(result.machines, @machines) }
  claim if succeeds { has_same_copies(@replicas, result.replicas) }
  claim if succeeds { result.replicas.keys() == @replicas.keys() }
  claim if succeeds { stops_just(self, result, victims) }
  claim if succeeds {
    every name, was in @replicas {
      result.replicas.get(name) == was
        or (was.host == host
          and evictor.outranks(was)
          and result.replicas.get(name) == was.stopped())
    }
  }

  var trial = copy self
  for at, victim_name in victims {
    invariant every name, was in @replicas {
      if victims[..at].has(name) {
        was.host == host and trial.replicas.get(name) == was.stopped()
      } else {
        trial.replicas.get(name) == was
      }
    }

    victim = trial.replicas.get(victim_name) else fail Refused {}
    if victim.host != host or not evictor.outranks(victim) { fail Refused {} }
    trial.stop(victim_name)
  }

  trial
}

// Places a copy by evicting others, or else changes nothing.
pub fn Cluster.preempt(edit self, name: Str, host: Int, victims: [Text]) {
  require @replicas.has(name) and 0 <= host < @machines.size
  claim if fails { identical(self, old self) }
  claim if succeeds { @replicas[name] == Replica { ..old @replicas[name], host } }
  claim evicts_only_lesser(old self, self, name, host)
  claim if succeeds { stops_just(old self, self, victims) }
  claim @replicas.keys() == (old @replicas).keys()

  var trial = @without(victims, @replicas[name], host)
  trial.place(name, host)
  self = trial
}

// Reserves one more GiB for a running copy, evicting `victims` for it, or else changes nothing.
pub fn Cluster.grow(edit self, name: Str, host: Int, victims: [Text]) {
  require @replicas.has(name) and @replicas[name].host == host
  claim if fails { identical(self, old self) }
  claim if succeeds {
    @replicas[name].host == host and @replicas[name].leaked == old @replicas[name].leaked + 1
  }

  claim evicts_only_lesser(old self, self, name, host)
  claim if succeeds { stops_just(old self, self, victims) }

  var trial = @without(victims, @replicas[name], host)
  trial.add_memory(name, host)
  self = trial
}

fn Cluster.add_memory(edit self, name: Str, host: Int) {
  require @replicas.has(name) and @replicas[name].host == host

  if @free(host).memory < 1 { fail Refused {} }
  @replicas[name].leaked += 1
}

pub fn Cluster.release_leak(edit self, name: Str) {
  require @replicas.has(name)
  claim @replicas.get(name) == Replica { ..old @replicas[name], leaked: 0 }
  claim changes_only(old self, self, name)

  @replicas[name].leaked = 0
}

pub fn Cluster.fail_zone(edit self, zone: Zone) {
  claim every other: Zone {
    @failed_zones.has(other) == (other == zone or (old @failed_zones).has(other))
  }

  claim every name, was in old @replicas {
    @replicas.get(name) == if (old self).zone_of(was) == zone { was.stopped() } else { was }
  }

  before = copy @replicas
  for name, replica in before {
    invariant identical(@machines, old @machines)
    invariant every other: Text { @replicas.has(other) == (old @replicas).has(other) }
    invariant every other, was in old @replicas {
      is_lost = not _rest.has(other) and (old self).zone_of(was) == zone
      @replicas.get(other) == if is_lost { was.stopped() } else { was }
    }

    if @zone_of(replica) == zone { @stop(name) }
  }

  @failed_zones.add(zone)
}

pub fn Cluster.restore_zone(edit self, zone: Zone) {
  claim every other: Zone {
    @failed_zones.has(other) == (other != zone and (old @failed_zones).has(other))
  }

  @failed_zones.swap_remove(zone)
}

// A machine that's draining takes no new work. What's on it keeps running until it's moved.
pub fn Cluster.drain(edit self, host: Int) {
  require 0 <= host < @machines.size
  claim every other: Int {
    @draining.has(other) == (other == host or (old @draining).has(other))
  }

  @draining.add(host)
}

pub fn Cluster.can_retire(self, host: Int) -> Bool {
  require 0 <= host < @machines.size
  claim result == has_successor(@machines, @retiring, host)

  zone = @machines[host].zone
  @hosts()
    .any(other => other != host and @machines[other].zone == zone and not @retiring.has(other))
}

// The machine drains, and has left once it's empty.
pub fn Cluster.retire(edit self, host: Int) {
  require 0 <= host < @machines.size
  claim succeeds == has_successor(old @machines, old @retiring, host)
  claim if fails { identical(self, old self) }
  claim if succeeds {
    every other: Int {
      @retiring.has(other) == (other == host or (old @retiring).has(other))
        and @draining.has(other) == (other == host or (old @draining).has(other))
    }
  }

  // Retiring never stops a copy.
  claim identical(@replicas, old @replicas)

  if not @can_retire(host) { fail Refused {} }
  @draining.add(host)
  @retiring.add(host)
}

// This also cancels a retirement, unless it's too late.
pub fn Cluster.reopen(edit self, host: Int) {
  require not @has_left(host)
  claim every other: Int {
    @retiring.has(other) == (other != host and (old @retiring).has(other))
  }

  claim every other: Int {
    @draining.has(other) == (other != host and (old @draining).has(other))
  }

  @retiring.swap_remove(host)
  @draining.swap_remove(host)
}

// How many more machines a zone would take.
pub fn Cluster.vacancies(self, zone: Zone) -> Int {
  claim (result > 0) == may_add_to(self, zone)

  if @failed_zones.has(zone) { 0 } else { max_zone_size - @zone_size(zone) }
}

pub fn Cluster.add_machine(edit self, order: Order) {
  claim succeeds == may_add_to(old self, order.zone)
  claim if fails { identical(self, old self) } else { has_added(old self, [order], self) }
  claim if succeeds { bill(self) == bill(old self) + order.size.price }
  claim identical(@replicas, old @replicas)

  Order { size, zone } = order
  if @vacancies(zone) <= 0 { fail Refused {} }
  name = "{zone.name.upper_ascii()}{@machines.count(machine => machine.zone == zone) + 1}"
  @machines.push(Machine { name, zone, cpu: size.cpu, memory: size.memory, price: size.price })
}
