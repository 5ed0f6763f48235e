// Two arguments about placing many copies in a row. Both rest on `stays_safe`: a copy only has its
// turn once no more important one can start, and nothing that's placed after that lets one start.
//
// - `placing_spares_the_safe`: a step that moves a copy off a closed machine can't go on to evict
//   it.
// - `placing_gives_no_hope`: a waiting copy that was stuck stays stuck, so it needn't be tried
//   again.
part of simulation

// Whether the scheduler can't evict work of this priority, since no waiting copy that outranks it
// could start, even by evicting. The comments below call such work safe.
spec fn is_safe_from_eviction(cluster: Cluster, priority: Priority) -> Bool {
  opaque

  every _, other in cluster.replicas {
    other.workload.priority.rank <= priority.rank
      or every host in 0..cluster.machines.size { not can_go_by_evicting(cluster, other, host) }
  }
}

// Whether any machine would take this copy, if need be by evicting.
spec fn can_go_somewhere(cluster: Cluster, replica: Replica) -> Bool {
  any host in 0..cluster.machines.size {
    can_go(cluster, replica, host) or can_go_by_evicting(cluster, replica, host)
  }
}

spec fn has_its_turn(cluster: Cluster, replica: Replica, host: Int) -> Bool {
  0 <= host < cluster.machines.size
    and is_allowed(cluster, replica, host)
    and not is_settled(cluster, replica)
    and is_safe_from_eviction(cluster, replica.workload.priority)
    and if replica.host is none {
      can_go_somewhere(cluster, replica)
    } else {
      can_go(cluster, replica, host)
    }
}

// Whether each copy that was on a closed machine is still there, or runs where it's safe.
spec fn keeps_leavers_running(before: Cluster, after: Cluster) -> Bool {
  every name, was in before.replicas {
    now = after.replicas.get(name)?.host
    not is_leaving(before, was)
      or now == was.host
      or (now is not none and is_safe_from_eviction(after, was.workload.priority))
  }
}

// Whether what was safe still is, a copy that moved is safe, and one that stopped wasn't.
spec fn spares_the_safe(before: Cluster, after: Cluster) -> Bool {
  every name, was in before.replicas {
    (priority, now) = (was.workload.priority, after.replicas.get(name)?.host)
    (is_safe_from_eviction(after, priority) or not is_safe_from_eviction(before, priority))
      and (now == was.host
        or if now is none {
          not is_leaving(before, was) and not is_safe_from_eviction(before, priority)
        } else {
          is_safe_from_eviction(after, priority)
        })
  }
}

// Whether one copy has gone to `host`, and has only evicted lesser work there, if it was waiting.
spec fn is_placement(before: Cluster, after: Cluster, placed: Replica, host: Int) -> Bool {
  identical(after.machines, before.machines)
    and identical(after.failed_zones, before.failed_zones)
    and identical(after.draining, before.draining)
    and after.replicas.keys() == before.replicas.keys()
    and before.replicas.get(placed.name) == placed
    and every name, was in before.replicas {
      after.replicas.get(name) is some(now)
        and if name == placed.name {
          now == Replica { ..was, host }
        } else {
          now == was
            or (placed.host is none
              and was.host == host
              and placed.outranks(was)
              and now == was.stopped())
        }
    }
}

proof fn placing_spares_the_safe(before: Cluster, after: Cluster, name: Text, host: Int) {
  require before.replicas.has(name) and has_its_turn(before, before.replicas[name], host)
  require is_placement(before, after, before.replicas[name], host)
  claim spares_the_safe(before, after)

  prove every priority: Priority {
    if is_safe_from_eviction(before, priority) { is_safe_from_eviction(after, priority) }
  } by {
    stays_safe(before, after, before.replicas[name], host, priority)
  }
}

proof fn stays_safe(
  before: Cluster,
  after: Cluster,
  placed: Replica,
  host: Int,
  priority: Priority,
) {
  require has_its_turn(before, placed, host) and is_placement(before, after, placed, host)
  require is_safe_from_eviction(before, priority)
  claim is_safe_from_eviction(after, priority)

  waits_its_turn(before, placed, host, priority)
  prove every name, other in after.replicas {
    if other.workload.priority.rank > priority.rank and other.host is none {
      every target in 0..after.machines.size { not can_go_by_evicting(after, other, target) }
    }
  } by {
    prove before.replicas.has(name)
    prove before.replicas.get(name) == other
    prove every target in 0..after.machines.size {
      not can_go_by_evicting(after, other, target)
    } by {
      stays_stuck(before, after, placed, host, other, target)
    }
  }
}

// A waiting copy that could be placed can't outrank what was safe.
proof fn waits_its_turn(cluster: Cluster, placed: Replica, host: Int, priority: Priority) {
  require cluster.replicas.get(placed.name) == placed and has_its_turn(cluster, placed, host)
  require is_safe_from_eviction(cluster, priority)
  claim placed.host is not none or placed.workload.priority.rank <= priority.rank

  prove every target in 0..cluster.machines.size {
    if placed.host is none and can_go(cluster, placed, target) {
      can_go_by_evicting(cluster, placed, target)
    }
  }
}

proof fn stays_stuck(
  before: Cluster,
  after: Cluster,
  placed: Replica,
  host: Int,
  stuck: Replica,
  target: Int,
) {
  require has_its_turn(before, placed, host) and is_placement(before, after, placed, host)
  require before.replicas.get(stuck.name) == stuck and stuck.host is none
  require placed.host is not none or not placed.outranks(stuck)
  require 0 <= target < before.machines.size
  require not can_go_by_evicting(before, stuck, host)
    and not can_go_by_evicting(before, stuck, target)
  claim not can_go_by_evicting(after, stuck, target)

  if can_go_by_evicting(after, stuck, target) {
    keeps_no_less(before, after, stuck, target)
    frees_no_zone(before, placed, host, stuck)
    prove is_allowed(before, stuck, target)
  }
}

// If a sibling had room in another zone, the stuck copy would have had room there too.
proof fn frees_no_zone(cluster: Cluster, placed: Replica, host: Int, stuck: Replica) {
  require cluster.replicas.get(placed.name) == placed and has_its_turn(cluster, placed, host)
  require cluster.replicas.get(stuck.name) == stuck and stuck.host is none
  require not can_go_by_evicting(cluster, stuck, host)
  claim if stuck.must_avoid(placed) and placed.host is some(from) {
    cluster.machines[from].zone == cluster.machines[host].zone
  }
}

proof fn keeps_no_more_than_all(cluster: Cluster, evictor: Replica, host: Int) {
  claim cpu_kept(cluster, evictor, host) <= cpu_on(cluster.replicas, host)
  claim memory_kept(cluster, evictor, host) <= memory_on(cluster.replicas, host)
}

// If all that a copy may not evict from a machine is still there, it has no more room than it had.
proof fn keeps_no_less(before: Cluster, after: Cluster, evictor: Replica, host: Int) {
  require after.replicas.keys() == before.replicas.keys()
  require every name, was in before.replicas {
    was.host != host or evictor.outranks(was) or after.replicas.get(name) == was
  }

  claim cpu_kept(before, evictor, host) <= cpu_kept(after, evictor, host)
  claim memory_kept(before, evictor, host) <= memory_kept(after, evictor, host)

  (earlier, later) = (before.replicas.values(), after.replicas.values())
  prove every i in 0..earlier.size {
    earlier[i].host != host or evictor.outranks(earlier[i]) or later[i] == earlier[i]
  }
}

// Whether these workloads' waiting copies can't start, and nor can any that's more important.
spec fn are_hopeless(cluster: Cluster, workloads: Set<Text>) -> Bool {
  every _, replica in cluster.replicas {
    if workloads.has(replica.workload.name) {
      is_safe_from_eviction(cluster, replica.workload.priority)
        and (replica.host is not none or not can_go_somewhere(cluster, replica))
    }
  }
}

proof fn placing_gives_no_hope(
  before: Cluster,
  after: Cluster,
  name: Text,
  host: Int,
  workloads: Set<Text>,
) {
  require before.replicas.has(name) and has_its_turn(before, before.replicas[name], host)
  require is_placement(before, after, before.replicas[name], host)
  require are_hopeless(before, workloads)
  claim are_hopeless(after, workloads)

  placed = before.replicas[name]
  prove every priority: Priority {
    if is_safe_from_eviction(before, priority) { is_safe_from_eviction(after, priority) }
  } by {
    stays_safe(before, after, placed, host, priority)
  }

  prove every other_name, other in after.replicas {
    if workloads.has(other.workload.name) and other.host is none {
      every target in 0..after.machines.size {
        not can_go(after, other, target) and not can_go_by_evicting(after, other, target)
      }
    }
  } by {
    prove before.replicas.has(other_name)
    prove is_safe_from_eviction(before, other.workload.priority)
    waits_its_turn(before, placed, host, other.workload.priority)
    prove before.replicas.get(other_name) == other
    prove every target in 0..after.machines.size {
      not can_go(after, other, target) and not can_go_by_evicting(after, other, target)
    } by {
      stays_stuck(before, after, placed, host, other, target)
      keeps_no_more_than_all(after, other, target)
    }
  }
}
