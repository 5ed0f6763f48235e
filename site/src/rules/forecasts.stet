// What the scheduler would do after a change, which she's told before she makes it. A forecast
// leaves leaks as they are.
import ./cluster { Cluster }
import ./commands
import ./fleet
import ./model { Replica, Workload }
import ./scheduler
import ./simulation { Simulation }

// How many of a new workload's copies would start, and how many other copies would be evicted.
pub data Forecast { started: Int, evicted: Int }

// The names of the copies that would be evicted, and of those that would be running in the end.
pub data Outcome { evicted: Set<Text>, running: Set<Text> }

pub fn of_deployment(cluster: Cluster, workload: Workload, copies: Int) -> Forecast {
  var trial = Simulation { cluster }
  commands.apply(edit trial, :deploy(workload, copies))
  outcome = play_out(trial.cluster)

  Forecast {
    started: fleet.copies_of(trial.cluster, workload.name)
      .count(replica => outcome.running.has(replica.name)),
    evicted: extra_evictions(cluster, outcome).size,
  }
}

// The copies that a plan or a quote has to warn of, in the order in which they'd queue.
pub fn warning(cluster: Cluster, preview: Cluster) -> List<Text> {
  extra_evictions(cluster, play_out(preview))
    .sorted_by(replica => scheduler.queue_key(replica.stopped()))
    .map(replica => replica.name)
}

// The copies of `cluster` that are evicted in `outcome`, and wouldn't be if it were left alone. The
// scheduler may have other work in hand, and a change isn't to blame for that.
fn extra_evictions(cluster: Cluster, outcome: Outcome) -> List<Replica> {
  if outcome.evicted.is_empty() { return [] }

  evicted_anyway = play_out(cluster).evicted
  cluster.replicas.values()
    .filter(replica => outcome.evicted.has(replica.name) and not evicted_anyway.has(replica.name))
}

// What the scheduler would do with a cluster if it were left alone.
pub fn play_out(cluster: Cluster) -> Outcome {
  var trial = Simulation { cluster }
  evicted = trial.place_all()
  running = trial.cluster.replicas.values().filter(replica => replica.is_running())
  Outcome { evicted, running: Set.of(running.map(replica => replica.name)) }
}
