// The situations that the page can start from.
import ./fleet
import ./model { Workload }
import ./simulation { Simulation }

// Exactly a third of the cores and of the memory is free, and no machine has much of either.
const everyday_layout = [
  "checkout ledger cache",
  "web encoder reports",
  "web search crawler",
  "api cache queue backup",
  "web api queue backup",
  "ledger encoder",
  "search crawler",
  "checkout web api reports",
  "web api cache backup",
  "search reports",
  "web queue encoder",
  "checkout ledger cache crawler",
]

pub fn third_idle() -> Simulation {
  var cluster = fleet.cluster_with(everyday_layout)
  fleet.add_copy(edit cluster, Workload { name: "analytics", cpu: 6, memory: 30 })
  Simulation { cluster }
}
