// Chooses where copies go, and whom they evict. It only proposes, and the Cluster decides.
import ./cluster { Cluster, can_go, cpu_on, is_allowed, memory_on }
import ./model { Replica, Resources }

pub data Placement { host: Int, victims: List<Text> = [] }

// Whether a copy has no machine, or has to leave the one that it has.
pub fn needs_machine(cluster: Cluster, replica: Replica) -> Bool {
  cluster.draining.has(replica.host else return true)
}

// The copies that need a machine, in the order in which they're tried.
pub fn queue(cluster: Cluster) -> List<Replica> {
  claim every _, replica in cluster.replicas {
    result.has(replica)
      == (replica.host is none or (replica.host is some(host) and cluster.draining.has(host)))
  }

  claim every replica in result { cluster.replicas.get(replica.name) == replica }
  claim every later in 0..result.size {
    every earlier in 0..later { not result[later].outranks(result[earlier]) }
  }

  var found = cluster.replicas.values().filter(replica => needs_machine(cluster, replica))
  found.sort_by(queue_key)
  found
}

// The most urgent copies go first. Within a priority the largest do, since small ones can fill the
// gaps afterward.
pub fn queue_key(replica: Replica) -> (Int, Int) {
  (-replica.workload.priority.rank, -bulk(replica.needs()))
}

// Those of the queue that no machine would take, even by evicting.
pub fn stuck(cluster: Cluster) -> List<Replica> {
  queue(cluster).filter(replica => choose(cluster, replica) is none)
}

// Sizes up processor and memory together. A standard machine has 4 GiB for each core.
pub fn bulk(resources: Resources) -> Int { resources.cpu * 4 + resources.memory }

// Returns none if the copy is stuck. One that's still running is in no hurry, and evicts nobody.
pub fn choose(cluster: Cluster, replica: Replica) -> Placement? {
  // If there's a machine with room, the copy goes to one and nobody is evicted.
  claim if any host in 0..cluster.machines.size { can_go(cluster, replica, host) } {
    result is some(chosen) and chosen.victims.is_empty() and can_go(cluster, replica, chosen.host)
  }

  // It's stuck exactly when no machine would take it, even without all of the lesser work there.
  claim (result is not none) == any host in 0..cluster.machines.size {
    can_go(cluster, replica, host) or can_go_by_evicting(cluster, replica, host)
  }

  // It fits once the victims have gone, and wouldn't if any one of them were spared.
  claim if result is some(chosen) { is_workable(cluster, replica, chosen) }

  claim if replica.host is not none and result is some(chosen) { chosen.victims.is_empty() }

  if best_fit(cluster, replica) is some(host) { return Placement { host } }
  if replica.is_running() { none } else { gentlest_eviction(cluster, replica) }
}

// Prefers the zone that has the fewest of the workload's copies, and then the fullest machine.
fn best_fit(cluster: Cluster, replica: Replica) -> Int? {
  willing = cluster.hosts().filter(host => cluster.accepts(replica, host))
  willing.min_by(host => (siblings_near(cluster, replica, host), bulk(cluster.free(host))))
}

fn siblings_near(cluster: Cluster, replica: Replica, host: Int) -> Int {
  zone = cluster.machines[host].zone
  cluster.replicas.count(
    (_, other) => other.is_sibling_of(replica) and cluster.zone_of(other) == zone
  )
}

// Prefers the least important victims, then the fewest, and then the zone with the fewest copies.
fn gentlest_eviction(cluster: Cluster, replica: Replica) -> Placement? {
  claim (result is not none) == any host in 0..cluster.machines.size {
    is_allowed(cluster, replica, host) and fits_by_evicting(cluster, replica, host, replica.needs())
  }

  claim if result is some(chosen) { is_workable(cluster, replica, chosen) }

  var options = List<Placement>()
  for host in 0..cluster.machines.size {
    invariant every option in options { is_workable(cluster, replica, option) }
    invariant options.is_empty() == every earlier in 0..host {
      not (is_allowed(cluster, replica, earlier)
        and fits_by_evicting(cluster, replica, earlier, replica.needs()))
    }

    if cluster.allows(replica, host)
        and victims_for(cluster, replica, host, replica.needs()) is some(victims) {
      options.push(Placement { host, victims })
    }
  }

  options.min_by(option => {
    ranks = option.victims.map(name => cluster.replicas[name].workload.priority.rank)
    (ranks.max() else 0, ranks.size, siblings_near(cluster, replica, option.host))
  })
}

spec fn is_workable(cluster: Cluster, replica: Replica, placement: Placement) -> Bool {
  0 <= placement.host < cluster.machines.size
    and is_allowed(cluster, replica, placement.host)
    and is_just_enough(cluster, replica, placement.host, replica.needs(), placement.victims)
}

// Returns the lesser copies to evict from a machine so that `wanted` is free there, or none if even
// evicting all of them wouldn't do. It starts from all, and spares each one that it can, beginning
// with the most important and the smallest.
pub fn victims_for(
  cluster: Cluster,
  evictor: Replica,
  host: Int,
  wanted: Resources,
) -> List<Text>? {
  require 0 <= host < cluster.machines.size
  claim (result is not none) == fits_by_evicting(cluster, evictor, host, wanted)
  claim if result is some(chosen) { is_just_enough(cluster, evictor, host, wanted, chosen) }

  var room = room_by_evicting(cluster, evictor, host)
  if not wanted.fits_in(room) { return none }

  var lesser = lesser_work(cluster, evictor, host)
  lesser.sort_by(other => (-other.workload.priority.rank, bulk(other.needs())))
  prove are_lesser(cluster, evictor, host, lesser)
  spec free_cpu = cluster.machines[host].cpu - cpu_on(cluster.replicas, host)
  spec free_memory = cluster.machines[host].memory - memory_on(cluster.replicas, host)
  var victims = List<Text>()
  for at, other in lesser {
    // The room is what's free, what the victims hold, and what those still to be judged hold.
    invariant room.cpu
      == free_cpu
        + victims.sum(name => cpu_of(cluster, name))
        + lesser[at..].sum(one => one.workload.cpu)
    invariant room.memory
      == free_memory
        + victims.sum(name => memory_of(cluster, name))
        + lesser[at..].sum(one => one.workload.memory + one.leaked)
    invariant wanted.fits_in(room)
    invariant every name in victims {
      any i in 0..at { lesser[i].name == name }
    }

    invariant every j in 0..victims.size {
      every i in 0..j { victims[i] != victims[j] }
    }

    // The room only shrinks, so a victim that was needed still is.
    invariant every name in victims {
      cpu_of(cluster, name) > room.cpu - wanted.cpu
        or memory_of(cluster, name) > room.memory - wanted.memory
    }

    room_if_spared = room.minus(other.needs())
    if wanted.fits_in(room_if_spared) { room = room_if_spared } else { victims.push(other.name) }
  }

  victims
}

// What a machine would have free if a copy evicted all the lesser work there.
pub fn room_by_evicting(cluster: Cluster, evictor: Replica, host: Int) -> Resources {
  require 0 <= host < cluster.machines.size
  claim result.cpu == cluster.machines[host].cpu - cpu_kept(cluster, evictor, host)
  claim result.memory == cluster.machines[host].memory - memory_kept(cluster, evictor, host)

  var room = cluster.free(host)
  for other in lesser_work(cluster, evictor, host) { room = room.plus(other.needs()) }

  room
}

fn lesser_work(cluster: Cluster, evictor: Replica, host: Int) -> List<Replica> {
  claim are_lesser(cluster, evictor, host, result)
  claim result.sum(one => one.workload.cpu)
    == cpu_on(cluster.replicas, host) - cpu_kept(cluster, evictor, host)
  claim result.sum(one => one.workload.memory + one.leaked)
    == memory_on(cluster.replicas, host) - memory_kept(cluster, evictor, host)

  cluster.replicas.values().filter(other => other.host == host and evictor.outranks(other))
}

spec fn are_lesser(cluster: Cluster, evictor: Replica, host: Int, copies: [Replica]) -> Bool {
  every i, one in copies {
    cluster.replicas.get(one.name) == one
      and one.host == host
      and evictor.outranks(one)
      and every earlier in 0..i { copies[earlier].name != one.name }
  }
}

pub spec fn can_go_by_evicting(cluster: Cluster, replica: Replica, host: Int) -> Bool {
  replica.host is none
    and is_allowed(cluster, replica, host)
    and fits_by_evicting(cluster, replica, host, replica.needs())
}

// Whether `wanted` fits on a machine beside the copies that `evictor` may not evict.
pub spec fn fits_by_evicting(
  cluster: Cluster,
  evictor: Replica,
  host: Int,
  wanted: Resources,
) -> Bool {
  cpu_kept(cluster, evictor, host) + wanted.cpu <= cluster.machines[host].cpu
    and memory_kept(cluster, evictor, host) + wanted.memory <= cluster.machines[host].memory
}

pub spec fn cpu_kept(cluster: Cluster, evictor: Replica, host: Int) -> Int {
  cluster.replicas.values().sum(other => if other.host == host and not evictor.outranks(other) {
    other.workload.cpu
  } else {
    0
  })
}

pub spec fn memory_kept(cluster: Cluster, evictor: Replica, host: Int) -> Int {
  cluster.replicas.values().sum(other => if other.host == host and not evictor.outranks(other) {
    other.workload.memory + other.leaked
  } else {
    0
  })
}

// Whether these are lesser copies on a machine, whose going leaves `wanted` free there, and each of
// which has to go for that.
pub spec fn is_just_enough(
  cluster: Cluster,
  evictor: Replica,
  host: Int,
  wanted: Resources,
  victims: [Text],
) -> Bool {
  machine = cluster.machines[host]
  spare_cpu = machine.cpu
    - cpu_on(cluster.replicas, host)
    + victims.sum(name => cpu_of(cluster, name))
    - wanted.cpu
  spare_memory = machine.memory
    - memory_on(cluster.replicas, host)
    + victims.sum(name => memory_of(cluster, name))
    - wanted.memory
  spare_cpu >= 0 and spare_memory >= 0 and every i, name in victims {
    cluster.replicas.get(name) is some(victim)
      and victim.host == host
      and evictor.outranks(victim)
      and (every earlier in 0..i { victims[earlier] != name })
      and (cpu_of(cluster, name) > spare_cpu or memory_of(cluster, name) > spare_memory)
  }
}

spec fn cpu_of(cluster: Cluster, name: Str) -> Int {
  replica = cluster.replicas.get(name) else return 0
  replica.workload.cpu
}

spec fn memory_of(cluster: Cluster, name: Str) -> Int {
  replica = cluster.replicas.get(name) else return 0
  replica.workload.memory + replica.leaked
}
