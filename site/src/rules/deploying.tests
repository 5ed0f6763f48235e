import random
import ./model { Priority }
import ./samples { crowded_cluster }
import ./stories

// The forecast reads the log. This watches the copies themselves.
test "a forecast counts the copies that then start, and the others that stop" {
  var most_evicted = 0
  for seed in 0..300 {
    var rng = random.new(seed), simulation = Simulation { cluster: crowded_cluster(seed) }
    (cpu, memory, copies) = (1 + rng.below(8), 1 + rng.below(32), 1 + rng.below(4))
    workload = Workload { name: "new", cpu, memory, priority: Priority.all[rng.below(3)] }
    foretold = forecast(simulation.cluster, workload, copies)

    commands.apply(edit simulation, :deploy(workload, copies))
    var stopped = Set<Text>()
    for _ in 0..40 {
      before = copy simulation.cluster.replicas
      simulation.step()
      for name, was in before {
        if was.is_running() and not simulation.cluster.replicas[name].is_running() {
          stopped.add(name)
        }
      }
    }

    started = simulation.cluster.replicas.count(
      (name, now) => name.starts_with("new-") and now.is_running()
    )
    expect (seed, foretold) == (seed, Forecast { started, evicted: stopped.size })
    most_evicted = max(most_evicted, stopped.size)
  }

  expect most_evicted >= 3
}

test "a batch workload that can't start isn't blamed for the flash sale's evictions" {
  huge = Workload { name: "huge", cpu: 14, memory: 12, priority: :batch }
  expect forecast(stories.begin(:flash_sale).cluster, huge, 3)
    == Forecast { started: 0, evicted: 0 }
}
