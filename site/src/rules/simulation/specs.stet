// The terms in which the simulation's claims are written. None of this is ever run.
part of simulation

// Whether any copy that waits could start, or any that has to leave its machine could.
spec fn queue_can_advance(cluster: Cluster) -> Bool {
  any _, replica in cluster.replicas {
    any host in 0..cluster.machines.size {
      can_go_by_evicting(cluster, replica, host)
        or (not is_settled(cluster, replica) and can_go(cluster, replica, host))
    }
  }
}

// Whether a copy runs on a machine that's being emptied or retired.
spec fn is_leaving(cluster: Cluster, replica: Replica) -> Bool {
  replica.host is some(host) and (cluster.draining.has(host) or cluster.retiring.has(host))
}

spec fn has_room_somewhere(cluster: Cluster, replica: Replica) -> Bool {
  any host in 0..cluster.machines.size { can_go(cluster, replica, host) }
}

// Whether it's this copy's turn, and the placement evicts no more than it has to.
spec fn is_due(cluster: Cluster, name: Text, placement: Placement) -> Bool {
  cluster.replicas.get(name) is some(replica)
    and scheduler.needs_machine(cluster, replica)
    and has_its_turn(cluster, replica, placement.host)
    and replica.host != placement.host
    and (placement.victims.is_empty()
      or (replica.host is none and not has_room_somewhere(cluster, replica)))
    and is_just_enough(cluster, replica, placement.host, replica.needs(), placement.victims)
}

// Whether one copy has got the machine that it needed, and only lesser work there was disturbed.
spec fn has_advanced(before: Cluster, after: Cluster) -> Bool {
  any name, was in before.replicas {
    not is_settled(before, was)
      and after.replicas.get(name) is some(now)
      and is_settled(after, now)
      and every other_name, other in before.replicas {
        other_name == name
          or after.replicas.get(other_name)?.host == other.host
          or (other.host == now.host and was.outranks(other))
      }
  }
}

spec fn has_same_troubles(before: Simulation, after: Simulation) -> Bool {
  identical(after.leaking, before.leaking)
    and identical(after.cluster.machines, before.cluster.machines)
    and identical(after.cluster.failed_zones, before.cluster.failed_zones)
    and identical(after.cluster.draining, before.cluster.draining)
    and identical(after.cluster.retiring, before.cluster.retiring)
}

spec fn is_exposed_to_leak(simulation: Simulation, replica: Replica) -> Bool {
  simulation.leaking.has(replica.name) or any name, other in simulation.cluster.replicas {
    simulation.leaking.has(name) and other.host == replica.host and other.outranks(replica)
  }
}

spec fn has_only_leaked(before: Simulation, after: Simulation) -> Bool {
  has_same_troubles(before, after)
    and has_same_copies(before.cluster.replicas, after.cluster.replicas)
    and every name, was in before.cluster.replicas {
      now = after.cluster.replicas.get(name)?.host
      now == was.host or (now is none and is_exposed_to_leak(before, was))
    }
}

spec fn has_only_placed(before: Simulation, after: Simulation) -> Bool {
  has_same_troubles(before, after)
    and has_same_copies(before.cluster.replicas, after.cluster.replicas)
    and every name, was in before.cluster.replicas {
      not is_settled(before.cluster, was)
        or after.cluster.replicas.get(name)?.host == was.host
        or is_displaced(before.cluster, after.cluster, was)
    }
}

spec fn is_displaced(before: Cluster, after: Cluster, replica: Replica) -> Bool {
  any name, winner in after.replicas {
    winner.host == replica.host
      and winner.outranks(replica)
      and before.replicas.get(name)?.host != replica.host
  }
}
