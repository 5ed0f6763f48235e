// The customer's machines and her usual workloads.
import ./cluster { Cluster, changes_only }
import ./model { MachineSize, Order, Replica, Workload, Zone }

// The machines that each zone starts with.
const first_sizes: List<MachineSize> = [:large, :compute, :high_memory, :large]

pub const catalog = [
  Workload { name: "checkout", cpu: 2, memory: 6, priority: :urgent, stays_apart: true },
  Workload { name: "ledger", cpu: 3, memory: 16, priority: :urgent, stays_apart: true },
  Workload { name: "web", cpu: 2, memory: 4 },
  Workload { name: "api", cpu: 3, memory: 8 },
  Workload { name: "search", cpu: 4, memory: 14 },
  Workload { name: "cache", cpu: 1, memory: 14 },
  Workload { name: "queue", cpu: 2, memory: 8 },
  Workload { name: "encoder", cpu: 4, memory: 6, priority: :batch },
  Workload { name: "reports", cpu: 2, memory: 14, priority: :batch },
  Workload { name: "crawler", cpu: 1, memory: 4, priority: :batch },
  Workload { name: "backup", cpu: 2, memory: 12, priority: :batch },
]

pub fn empty_cluster() -> Cluster {
  var cluster = Cluster([])
  for zone in Zone.all {
    for size in first_sizes {
      cluster.add_machine(Order { size, zone }) catch _ { panic("a zone has room for four") }
    }
  }

  cluster
}

// `layout` has a line for each machine, with the names of the workloads that have a copy on it.
pub fn cluster_with(layout: [Str]) -> Cluster {
  var cluster = empty_cluster()
  for host, line in layout {
    for word in line.words() {
      workload = catalog.first_where(known => known.name == word) else panic("not in the catalog")
      name = add_copy(edit cluster, workload)
      cluster.place(name, host) catch _ { panic("the layout breaks a rule") }
    }
  }

  cluster
}

// Adds a waiting copy, and returns its name, which has the first number that's free.
pub fn add_copy(edit cluster: Cluster, workload: Workload) -> ignorable Text {
  claim not (old cluster.replicas).has(result) and changes_only(old cluster, cluster, result)
  claim cluster.replicas.get(result) == Replica { name: result, workload }

  var number = 1
  while cluster.replicas.has("{workload.name}-{number}") { number += 1 }
  name = "{workload.name}-{number}"
  cluster.add(name, workload)
  name
}

// The workloads that have a copy in the cluster, by priority and then by name.
pub fn workloads(cluster: Cluster) -> List<Workload> {
  by_name = Map.of(cluster.replicas.values(), replica => (replica.workload.name, replica.workload))
  by_name.values().sorted_by(workload => (-workload.priority.rank, workload.name[..]))
}

pub fn copies_of(cluster: Cluster, workload_name: Str) -> List<Replica> {
  cluster.replicas.values().filter(replica => replica.workload.name == workload_name)
}
