// The evictions that would follow a plan or a quote, which she's told of before she acts.
import ./cluster { Cluster }
import ./scheduler
import ./simulation

// The copies that the scheduler would evict from `changed`, and wouldn't if `cluster` were left
// alone. They're in the order in which they'd queue.
pub fn extra_evictions(cluster: Cluster, changed: Cluster) -> List<Text> {
  evicted = simulation.play_out(changed).evicted
  if evicted.is_empty() { return [] }

  evicted_anyway = simulation.play_out(cluster).evicted
  changed.replicas.values()
    .filter(replica => evicted.has(replica.name) and not evicted_anyway.has(replica.name))
    .sorted_by(
      replica => (-replica.workload.priority.rank, -scheduler.bulk(replica.workload.needs()))
    )
    .map(replica => replica.name)
}
