// Why a step's leaks and its placements, taken together, only disturb a copy for its own leak or
// for more important work.
part of simulation

proof fn explains_departures(before: Simulation, leaked: Simulation, after: Simulation) {
  require has_only_leaked(before, leaked) and has_only_placed(leaked, after)
  claim every name, was in before.cluster.replicas {
    if is_settled(before.cluster, was) and after.cluster.replicas.get(name)?.host != was.host {
      is_exposed_to_leak(before, was) or is_displaced(before.cluster, after.cluster, was)
    }
  }

  // If no leak could stop a copy, none could stop a more important one on its machine.
  prove every _, was in before.cluster.replicas {
    every name, winner in before.cluster.replicas {
      if winner.host == was.host and winner.outranks(was) and not is_exposed_to_leak(before, was) {
        leaked.cluster.replicas.get(name)?.host == was.host
      }
    }
  }

  prove every name, was in before.cluster.replicas {
    if is_settled(before.cluster, was) and not is_exposed_to_leak(before, was) {
      after.cluster.replicas.get(name)?.host == was.host
        or is_displaced(leaked.cluster, after.cluster, was)
    }
  }
}

// After one more placement, each copy that has lost its machine still has more important work there
// to show for it.
proof fn displacements_add_up(
  start: Simulation,
  before: Simulation,
  after: Simulation,
  name: Text,
  host: Int,
) {
  require has_only_placed(start, before) and has_same_troubles(before, after)
  require has_same_copies(before.cluster.replicas, after.cluster.replicas)
  require before.cluster.replicas.has(name)
  require not is_settled(before.cluster, before.cluster.replicas[name])
  require is_placement(before.cluster, after.cluster, before.cluster.replicas[name], host)
  claim has_only_placed(start, after)

  // Either the placed copy is new to its machine, or more important work displaced it earlier.
  placed = before.cluster.replicas[name]
  prove every _, was in start.cluster.replicas {
    if is_settled(start.cluster, was) and was.host == host and placed.outranks(was) {
      is_displaced(start.cluster, after.cluster, was)
    }
  }

  prove every _, was in start.cluster.replicas {
    if is_settled(start.cluster, was) and is_displaced(start.cluster, before.cluster, was) {
      is_displaced(start.cluster, after.cluster, was)
    }
  }
}
