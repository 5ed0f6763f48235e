// Why a step's leaks and its placements, taken together, only disturb a copy for its own leak or
// for more important work.
part of simulation

proof fn explains_departures(before: Simulation, leaked: Simulation, after: Simulation) {
  require has_only_leaked(before, leaked) and has_only_placed(leaked, after)
  claim every name, was in before.cluster.replicas {
    if is_settled(before.cluster, was) and after.cluster.replicas.get(name)?.host != was.host {
      is_exposed_to_leak(before, was) or is_displaced(before.cluster, after.cluster, was)
    }
  }

  // If no leak could stop a copy, none could stop a more important one on its machine.
  prove every _, was in before.cluster.replicas {
    every name, winner in before.cluster.replicas {
      if winner.host == was.host and winner.outranks(was) and not is_exposed_to_leak(before, was) {
        leaked.cluster.replicas.get(name)?.host == was.host
      }
    }
  }

  prove every name, was in before.cluster.replicas {
    if is_settled(before.cluster, was) and not is_exposed_to_leak(before, was) {
      after.cluster.replicas.get(name)?.host == was.host
        or is_displaced(leaked.cluster, after.cluster, was)
    }
  }
}
