import random
import ./commands { Command }
import ./model { Priority }
import ./plans
import ./quotes
import ./samples { crowded_cluster, stopped_while_settling }
import ./stories

fn random_deployment(seed: Int) -> (Workload, Int) {
  var rng = random.new(seed)
  (cpu, memory, copies) = (1 + rng.below(8), 1 + rng.below(32), 1 + rng.below(4))
  (Workload { name: "new", cpu, memory, priority: Priority.all[rng.below(3)] }, copies)
}

test "a forecast counts the copies that then start, and the others that only stop if it's deployed" {
  var most_evicted = 0
  for seed in 0..300 {
    (workload, copies) = random_deployment(seed)
    cluster = crowded_cluster(seed)
    var left_alone = Simulation { cluster }, deployed = Simulation { cluster }
    commands.apply(edit deployed, :deploy(workload, copies))
    doomed = stopped_while_settling(edit left_alone)
    stopped = stopped_while_settling(edit deployed)

    evicted = cluster.replicas.count((name, _) => stopped.has(name) and not doomed.has(name))
    started =
      deployed.cluster.replicas.count((name, now) => name.starts_with("new-") and now.is_running())
    expect (seed, of_deployment(cluster, workload, copies)) == (seed, Forecast { started, evicted })
    most_evicted = max(most_evicted, evicted)
  }

  expect most_evicted >= 3
}

test "no eviction is foretold for batch work, or for work that wouldn't start" {
  for seed in 0..300 {
    (workload, copies) = random_deployment(seed)
    foretold = of_deployment(crowded_cluster(seed), workload, copies)
    if workload.priority == :batch or foretold.started == 0 {
      expect (seed, foretold.evicted) == (seed, 0)
    }
  }
}

test "a batch workload that can't start isn't blamed for the flash sale's evictions" {
  huge = Workload { name: "huge", cpu: 14, memory: 12, priority: :batch }
  expect of_deployment(stories.begin(:flash_sale).cluster, huge, 3)
    == Forecast { started: 0, evicted: 0 }
}

// The command for each plan and quote that's on offer, and the cluster that its preview shows.
fn offers(cluster: Cluster) -> List<(Command, Cluster)> {
  stuck = scheduler.stuck(cluster)
  var found = List<(Command, Cluster)>()
  for replica in stuck {
    moves = plans.propose(cluster, replica.name) else continue
    found.push(
      (:make_room(replica.name), plans.rehearse(cluster, moves) else panic("it was offered"))
    )
  }

  if quotes.offer(cluster, stuck) is some(quote) {
    found.push((:accept(quote), quotes.preview(cluster, quote) else panic("it was offered")))
  }

  found
}

test "a warning has just the copies that stop if a plan or a quote is followed, and otherwise don't" {
  var kinds_seen = Set<(Bool, Int)>()
  for seed in 0..6000 {
    var start = Simulation { cluster: crowded_cluster(seed) }
    for _ in 0..seed % 4 { start.step() }
    var left_alone = copy start
    doomed = stopped_while_settling(edit left_alone)
    for (command, shown) in offers(start.cluster) {
      var followed = copy start
      commands.apply(edit followed, command)
      extra = stopped_while_settling(edit followed).keys().filter(name => not doomed.has(name))
      expect (seed, warning(start.cluster, shown).sorted()) == (seed, extra.sorted())
      kinds_seen.add((command is :accept(_), min(extra.size, 2)))
    }
  }

  // Both plans and quotes have come with no warning, with one of one copy, and with one of several.
  expect kinds_seen.size == 6
}
