// The situations that the page can start from.
import ./commands { Command }
import ./fleet
import ./model { Workload }
import ./puzzles
import ./simulation { Simulation }

pub table Story | title: Str            | hint: Str {
  third_idle    | "A third idle"        | "Follow the plan, or drag copies to make room yourself."
  wrong_shape   | "The wrong shape"     | "The spare cores and memory are on different machines."
  flash_sale    | "A flash sale"        | "Three urgent copies have arrived. Who will make way?"
  outage        | "A zone goes dark"    | "Zone B has failed, and its work needs new machines."
  repair        | "A machine to repair" | "A1 is being emptied, but will everything get off it?"
  leak          | "A slow leak"         | "cache-2 is leaking memory. Watch its neighbors on A4."
  puzzle        | "A new puzzle"        | "Drag copies between machines until guest-1 fits."
  blank         | "An empty cluster"    | "Add a workload to begin."
}

// Exactly a third of the cores and of the memory is free, and no machine has much of either.
const everyday_layout = [
  "checkout ledger cache",
  "web encoder reports",
  "web search crawler",
  "api cache queue backup",
  "web api queue backup",
  "ledger encoder",
  "search crawler",
  "checkout web api reports",
  "web api cache backup",
  "search reports",
  "web queue encoder",
  "checkout ledger cache crawler",
]

// Some machines have run out of cores, and the others of memory.
const lopsided_layout = [
  "checkout cache cache reports",
  "api encoder encoder",
  "api api web",
  "ledger cache reports",
  "checkout api web encoder",
  "ledger cache",
  "web web encoder",
  "cache reports backup crawler",
  "ledger cache backup",
  "cache reports",
  "checkout web encoder",
  "api web web encoder",
]

const analytics = Workload { name: "analytics", cpu: 6, memory: 30 }
const metrics = Workload { name: "metrics", cpu: 2, memory: 8, priority: :batch }
const sale = Workload { name: "sale", cpu: 7, memory: 28, priority: :urgent, stays_apart: true }

pub fn begin(story: Story, seed: Int = 0) -> Simulation {
  match story {
    :third_idle => with_waiting(everyday_layout, analytics, 1)
    :wrong_shape => with_waiting(lopsided_layout, metrics, 1)
    :flash_sale => with_waiting(everyday_layout, sale, 3)
    :outage => everyday_after(:fail_zone(:b))
    :repair => everyday_after(:drain(0))
    :leak => everyday_after(:start_leak("cache-2"))
    :puzzle => Simulation { cluster: puzzles.deal(fleet.cluster_with(everyday_layout), seed) }
    :blank => Simulation { cluster: fleet.empty_cluster() }
  }
}

fn with_waiting(layout: [Str], workload: Workload, copies: Int) -> Simulation {
  var cluster = fleet.cluster_with(layout)
  for _ in 0..copies { fleet.add_copy(edit cluster, workload) }
  Simulation { cluster }
}

fn everyday_after(command: Command) -> Simulation {
  var simulation = Simulation { cluster: fleet.cluster_with(everyday_layout) }
  commands.apply(edit simulation, command)
  simulation.log.clear()
  simulation
}
