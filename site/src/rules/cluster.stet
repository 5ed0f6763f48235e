// Which copy runs on which machine. Only this file can change a Cluster, and it's proved to keep
// the claims below, so no scheduler, plan or handler can produce one that breaks them.
import ./model { Machine, Replica, Resources, Workload, Zone }

pub data Refused {}

pub type Cluster {
  pub readonly machines: List<Machine>,
  pub readonly replicas: Map<Text, Replica> = Map(),
  pub readonly failed_zones: Set<Zone> = Set(),
  pub readonly draining: Set<Int> = Set(),
}
  // A copy only runs on a machine that exists, in a zone that's up.
  claim every _, replica in @replicas {
    if replica.host is some(host) {
      0 <= host < @machines.size and not @failed_zones.has(@machines[host].zone)
    }
  }
  // Reservations on a machine never exceed its capacity.
  claim every host, machine in @machines {
    cpu_on(@replicas, host) <= machine.cpu and memory_on(@replicas, host) <= machine.memory
  }
  // Copies that are marked to stay apart never share a zone.
  claim every name, one in @replicas {
    every other_name, other in @replicas {
      if name != other_name
          and one.workload.name == other.workload.name
          and one.workload.stays_apart {
        if one.host is some(here) and other.host is some(there) {
          @machines[here].zone != @machines[there].zone
        }
      }
    }
  }
  claim every name, replica in @replicas { replica.name == name }

spec fn cpu_on(replicas: Map<Text, Replica>, host: Int) -> Int {
  replicas.values().sum(replica => if replica.host == host { replica.workload.cpu } else { 0 })
}

spec fn memory_on(replicas: Map<Text, Replica>, host: Int) -> Int {
  replicas.values()
    .sum(replica => if replica.host == host { replica.workload.memory + replica.leaked } else { 0 })
}

spec fn changes_only(was: Cluster, now: Cluster, name: Str) -> Bool {
  identical(now.machines, was.machines)
    and identical(now.failed_zones, was.failed_zones)
    and identical(now.draining, was.draining)
    and every other: Text {
      other == name or now.replicas.get(other) == was.replicas.get(other)
    }
}

pub fn Cluster.new(take machines: List<Machine>) -> Cluster { Cluster { machines } }

pub fn Cluster.reserved(self, host: Int) -> Resources {
  claim result.cpu == cpu_on(@replicas, host) and result.memory == memory_on(@replicas, host)

  var total = Resources { cpu: 0, memory: 0 }
  for _, replica in @replicas {
    if replica.host == host { total = total.plus(replica.needs()) }
  }

  total
}

pub fn Cluster.free(self, host: Int) -> Resources {
  @machines[host].capacity().minus(@reserved(host))
}

pub fn Cluster.is_down(self, host: Int) -> Bool { @failed_zones.has(@machines[host].zone) }

// Whether a machine takes new work.
pub fn Cluster.is_open(self, host: Int) -> Bool { not @is_down(host) and not @draining.has(host) }

pub fn Cluster.zone_of(self, replica: Replica) -> Zone? { @machines[try replica.host].zone }

// Whether a machine would take this copy, if it had the room.
pub fn Cluster.allows(self, replica: Replica, host: Int) -> Bool {
  zone = @machines[host].zone
  @is_open(host)
    and not @replicas.any((_, other) => replica.must_avoid(other) and @zone_of(other) == zone)
}

pub fn Cluster.accepts(self, replica: Replica, host: Int) -> Bool {
  replica.host != host and @allows(replica, host) and replica.needs().fits_in(@free(host))
}

// Adds a copy that waits to be placed. Its name has to be new.
pub fn Cluster.add(edit self, name: Str, workload: Workload) {
  require not @replicas.has(name)

  @replicas[name] = Replica { name, workload }
}

pub fn Cluster.remove(edit self, name: Str) { @replicas.swap_remove(name) }

// Starts a waiting copy on a machine, or moves a running one there.
pub fn Cluster.place(edit self, name: Str, host: Int) {
  require @replicas.has(name) and 0 <= host < @machines.size
  claim succeeds == old @accepts(@replicas[name], host)
  claim if fails {
    identical(self, old self)
  } else {
    @replicas[name] == Replica { ..old @replicas[name], host }
  }

  claim changes_only(old self, self, name)

  if not @accepts(@replicas[name], host) { fail Refused {} }
  @replicas[name].host = host
}

// Sends a copy back to wait. It gives up all that it had reserved, including any leak.
fn Cluster.stop(edit self, name: Str) {
  require @replicas.has(name)
  claim @replicas.get(name) == (old @replicas[name]).stopped()
  claim changes_only(old self, self, name)

  @replicas[name] = @replicas[name].stopped()
}

pub fn Cluster.fail_zone(edit self, zone: Zone) {
  claim @failed_zones.has(zone)
  claim every name, was in old @replicas {
    @replicas.get(name) == if (old self).zone_of(was) == zone { was.stopped() } else { was }
  }

  before = copy @replicas
  for name, replica in before {
    invariant identical(@machines, old @machines)
    invariant every other: Text { @replicas.has(other) == (old @replicas).has(other) }
    invariant every other, was in old @replicas {
      is_lost = not _rest.has(other) and (old self).zone_of(was) == zone
      @replicas.get(other) == if is_lost { was.stopped() } else { was }
    }

    if @zone_of(replica) == zone { @stop(name) }
  }

  @failed_zones.add(zone)
}

pub fn Cluster.restore_zone(edit self, zone: Zone) { @failed_zones.swap_remove(zone) }

// A machine that's draining takes no new work. What's on it keeps running until it's moved.
pub fn Cluster.drain(edit self, host: Int) { @draining.add(host) }

pub fn Cluster.reopen(edit self, host: Int) { @draining.swap_remove(host) }
