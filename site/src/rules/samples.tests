// Small clusters for the tests of the rules.
import ./cluster { Cluster }
import ./model { Amount, Machine, Priority, Workload, Zone }

// Each machine has 8 cores and 32 GiB, and is named by its position, as in "m0".
pub fn cluster_in(zones: [Zone]) -> Cluster {
  Cluster(List.filled_by(zones.size, i => Machine {
    name: "m{i}",
    zone: zones[i],
    cpu: 8,
    memory: 32,
  }))
}

// Adds a copy. One that's named "web-2" belongs to the workload "web".
pub fn put(
  edit cluster: Cluster,
  name: Str,
  cpu: Amount,
  memory: Amount,
  host: Int? = none,
  priority: Priority = :standard,
  stays_apart: Bool = false,
) {
  cluster.add(name, Workload { name: name.cut('-').0, cpu, memory, priority, stays_apart })
  if host is some(machine) { cluster.place(name, machine) }
}

pub fn hosts(cluster: Cluster) -> List<Int?> { cluster.replicas.map((_, replica) => replica.host) }
