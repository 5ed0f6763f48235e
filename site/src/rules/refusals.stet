// A machine's reasons for refusing a copy.
import ./cluster { Cluster, can_go, cpu_on, memory_on }
import ./model { Replica }

pub type Refusal =
  | zone_down
  | draining
  | zone_has(sibling: Text)
  | short_of_cpu(cores: Int)
  | short_of_memory(gib: Int)

// Returns every reason that applies to a machine other than the copy's own.
pub fn refusals(cluster: Cluster, replica: Replica, host: Int) -> List<Refusal> {
  require 0 <= host < cluster.machines.size and replica.host != host
  claim result.is_empty() == can_go(cluster, replica, host)
  claim every refusal: Refusal {
    result.has(refusal) == is_true(refusal, cluster, replica, host)
  }

  zone = cluster.machines[host].zone
  shortage = replica.needs().minus(cluster.free(host))
  var found = List<Refusal>()
  for name, other in cluster.replicas {
    invariant every refusal: Refusal {
      found.has(refusal)
        == (refusal is :zone_has(seen)
          and not _rest.has(seen)
          and is_true(refusal, cluster, replica, host))
    }

    if replica.must_avoid(other) and cluster.zone_of(other) == zone { found.push(:zone_has(name)) }
  }

  prove every name, _ in cluster.replicas {
    found.has(:zone_has(name)) == is_true(:zone_has(name), cluster, replica, host)
  }

  if cluster.is_down(host) { found.push(:zone_down) }
  if cluster.draining.has(host) { found.push(:draining) }
  if shortage.cpu > 0 { found.push(:short_of_cpu(shortage.cpu)) }
  if shortage.memory > 0 { found.push(:short_of_memory(shortage.memory)) }
  found
}

spec fn is_true(refusal: Refusal, cluster: Cluster, replica: Replica, host: Int) -> Bool {
  machine = cluster.machines[host]
  match refusal {
    :zone_down => cluster.failed_zones.has(machine.zone)
    :draining => cluster.draining.has(host)
    :zone_has(name) => cluster.replicas.get(name) is some(other)
      and replica.must_avoid(other)
      and cluster.zone_of(other) == machine.zone
    :short_of_cpu(cores) =>
      0 < cores and cores == cpu_on(cluster.replicas, host) + replica.workload.cpu - machine.cpu
    :short_of_memory(gib) => 0 < gib
      and gib
        == memory_on(cluster.replicas, host)
          + replica.workload.memory
          + replica.leaked
          - machine.memory
  }
}
