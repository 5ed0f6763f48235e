import random
import ./model { Priority }
import ./samples { crowded_cluster, stopped_while_settling }
import ./stories

fn random_deployment(seed: Int) -> (Workload, Int) {
  var rng = random.new(seed)
  (cpu, memory, copies) = (1 + rng.below(8), 1 + rng.below(32), 1 + rng.below(4))
  (Workload { name: "new", cpu, memory, priority: Priority.all[rng.below(3)] }, copies)
}

test "a forecast counts the copies that then start, and the others that only stop if it's deployed" {
  var most_evicted = 0
  for seed in 0..300 {
    (workload, copies) = random_deployment(seed)
    cluster = crowded_cluster(seed)
    var left_alone = Simulation { cluster }, deployed = Simulation { cluster }
    commands.apply(edit deployed, :deploy(workload, copies))
    doomed = stopped_while_settling(edit left_alone)
    stopped = stopped_while_settling(edit deployed)

    evicted = cluster.replicas.count((name, _) => stopped.has(name) and not doomed.has(name))
    started =
      deployed.cluster.replicas.count((name, now) => name.starts_with("new-") and now.is_running())
    expect (seed, forecast(cluster, workload, copies)) == (seed, Forecast { started, evicted })
    most_evicted = max(most_evicted, evicted)
  }

  expect most_evicted >= 3
}

test "no eviction is foretold for batch work, or for work that wouldn't start" {
  for seed in 0..300 {
    (workload, copies) = random_deployment(seed)
    foretold = forecast(crowded_cluster(seed), workload, copies)
    if workload.priority == :batch or foretold.started == 0 {
      expect (seed, foretold.evicted) == (seed, 0)
    }
  }
}

test "a batch workload that can't start isn't blamed for the flash sale's evictions" {
  huge = Workload { name: "huge", cpu: 14, memory: 12, priority: :batch }
  expect forecast(stories.begin(:flash_sale).cluster, huge, 3)
    == Forecast { started: 0, evicted: 0 }
}
