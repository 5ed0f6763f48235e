import ./model { Amount }
import ./samples { cluster_in, hosts, put }

test "a machine can be filled exactly, and no further" {
  var cluster = cluster_in([:a])
  put(edit cluster, "base", 5, 20, host: 0)
  expect put(edit cluster, "wide", 4, 1, host: 0) fails Refused {}
  expect put(edit cluster, "deep", 1, 13, host: 0) fails Refused {}
  put(edit cluster, "exact", 3, 12, host: 0)
  expect cluster.free(0) == Resources { cpu: 0, memory: 0 }
}

test "copies that stay apart can't share a zone, but one can move within its own" {
  var cluster = cluster_in([:a, :a, :b])
  put(edit cluster, "db-1", 1, 1, host: 0, stays_apart: true)
  put(edit cluster, "db-2", 1, 1, host: 2, stays_apart: true)
  expect cluster.place("db-2", 1) fails Refused {}
  cluster.place("db-1", 1)
  expect hosts(cluster) == [1, 2]
}

test "a zone that fails loses its copies, and takes none until it's restored" {
  var cluster = cluster_in([:a, :b])
  put(edit cluster, "web-1", 1, 1, host: 0)
  put(edit cluster, "web-2", 1, 1, host: 1)
  cluster.fail_zone(:a)
  expect hosts(cluster) == [none, 1]
  expect cluster.place("web-1", 0) fails Refused {}
  cluster.restore_zone(:a)
  cluster.place("web-1", 0)
}

test "a machine that's draining keeps its copies, and takes no more" {
  var cluster = cluster_in([:a])
  put(edit cluster, "web-1", 1, 1, host: 0)
  cluster.drain(0)
  expect put(edit cluster, "web-2", 1, 1, host: 0) fails Refused {}
  cluster.reopen(0)
  cluster.place("web-2", 0)
  expect hosts(cluster) == [0, 0]
}

test "a zone takes machines while it's up and has fewer than six" {
  var cluster = cluster_in([:a, :a, :a, :a, :b])
  for _ in 0..2 { cluster.add_machine(Order { size: :small, zone: :a }) }
  expect cluster.add_machine(Order { size: :small, zone: :a }) fails Refused {}
  cluster.add_machine(Order { size: :compute, zone: :b })
  cluster.fail_zone(:b)
  expect cluster.add_machine(Order { size: :small, zone: :b }) fails Refused {}
  expect cluster.machines[5..].map(machine => machine.name) == ["A5", "A6", "B2"]
  expect cluster.monthly_cost() == 5 * 240 + 2 * 120 + 320
}

test "a retiring machine counts toward its zone's six until it leaves, and then takes nothing" {
  var cluster = cluster_in([:a, :a, :a, :a, :a, :a])
  put(edit cluster, "web", 1, 1, host: 0)
  cluster.retire(0)
  expect cluster.vacancies(:a) == 0 and cluster.monthly_cost() == 6 * 240
  cluster.place("web", 1)
  expect cluster.vacancies(:a) == 1 and cluster.monthly_cost() == 5 * 240
  expect cluster.place("web", 0) fails Refused {}
}

test "a zone's last machine can't retire, even while the others still hold copies" {
  var cluster = cluster_in([:a, :a, :b])
  put(edit cluster, "web", 1, 1, host: 0)
  cluster.retire(0)
  expect cluster.retire(1) fails Refused {}
  cluster.reopen(0)
  cluster.retire(1)
  expect cluster.owned_hosts() == [0, 2]
}

fn full_machine() -> Cluster {
  var cluster = cluster_in([:a])
  put(edit cluster, "crawler", 2, 8, host: 0, priority: :batch)
  put(edit cluster, "web", 6, 24, host: 0)
  cluster
}

test "a copy evicts lesser work, but not its equal" {
  var cluster = full_machine()
  put(edit cluster, "api", 2, 8)
  expect cluster.preempt("api", 0, ["web"]) fails Refused {}
  cluster.preempt("api", 0, ["crawler"])
  expect hosts(cluster) == [none, 0, 0]
}

test "nothing is evicted for a copy that still wouldn't fit" {
  var cluster = full_machine()
  put(edit cluster, "api", 3, 8)
  expect cluster.preempt("api", 0, ["crawler"]) fails Refused {}
  expect hosts(cluster) == [0, 0, none]
}

test "on a full machine, a copy only grows by evicting lesser work" {
  var cluster = full_machine()
  expect cluster.grow("web", 0, []) fails Refused {}
  expect cluster.grow("crawler", 0, ["web"]) fails Refused {}
  cluster.grow("web", 0, ["crawler"])
  expect cluster.reserved(0) == Resources { cpu: 6, memory: 25 }
}

test "removing a copy leaves those with like names, in their order" {
  var cluster = cluster_in([:a])
  for name in ["web-1", "web-10", "myweb-1", "web-1-1"] { put(edit cluster, name, 1, 1, host: 0) }
  cluster.remove("web-1")
  expect cluster.replicas.keys() == ["web-10", "myweb-1", "web-1-1"]
  expect hosts(cluster) == [0, 0, 0]
}

test "a copy is only killed once it has no memory to take, and nobody to evict" {
  var cluster = full_machine()
  expect cluster.kill("web") fails Refused {}
  cluster.kill("crawler")
  expect cluster.kill("crawler") fails Refused {}
  expect cluster.kill("web") fails Refused {}
  expect hosts(cluster) == [none, 0]
}

fn resizing_of(cluster: Cluster, name: Str, cpu: Amount, memory: Amount) -> Resizing {
  Resizing { workload: cluster.replicas[name].workload, cpu, memory }
}

test "copies that share a machine can grow to fill it exactly, and no further" {
  var cluster = cluster_in([:a, :b])
  put(edit cluster, "base", 2, 8, host: 0)
  for name in ["web-1", "web-2"] { put(edit cluster, name, 1, 1, host: 0) }
  put(edit cluster, "web-3", 1, 1, host: 1)
  put(edit cluster, "web-4", 1, 1)

  before = copy cluster
  wide = resizing_of(cluster, "web-1", 4, 1)
  expect cluster.outgrown_hosts(wide) == [0]
  expect cluster.excess(wide, 0) == Resources { cpu: 2, memory: -22 }
  expect cluster.resize(wide) fails Refused {}
  expect cluster.resize(resizing_of(cluster, "web-1", 1, 13)) fails Refused {}
  expect cluster == before

  cluster.resize(resizing_of(cluster, "web-1", 3, 12))
  expect cluster.free(0) == Resources {} and hosts(cluster) == [0, 0, 0, 1, none]
  expect cluster.replicas["web-4"].needs() == Resources { cpu: 3, memory: 12 }
}

test "resizing evicts nobody, even lesser work, but can trade cores for memory" {
  var cluster = cluster_in([:a])
  put(edit cluster, "crawler", 2, 4, host: 0, priority: :batch)
  put(edit cluster, "web", 6, 24, host: 0)
  expect cluster.resize(resizing_of(cluster, "web", 7, 1)) fails Refused {}
  cluster.resize(resizing_of(cluster, "web", 1, 28))
  expect cluster.free(0) == Resources { cpu: 5, memory: 0 } and hosts(cluster) == [0, 0]
}

test "a leak counts on top of the new size, and a draining machine has the same limit" {
  var cluster = cluster_in([:a])
  put(edit cluster, "cache", 1, 10, host: 0)
  for _ in 0..3 { cluster.grow("cache", 0, []) }
  cluster.drain(0)
  expect cluster.resize(resizing_of(cluster, "cache", 1, 30)) fails Refused {}
  cluster.resize(resizing_of(cluster, "cache", 1, 29))
  expect cluster.reserved(0).memory == 32
}

test "a workload that only waits can have any size, and one with a like name keeps its own" {
  var cluster = cluster_in([:a])
  put(edit cluster, "web", 1, 1)
  put(edit cluster, "web2", 1, 1, host: 0)
  cluster.resize(resizing_of(cluster, "web", 14, 56))
  expect cluster.replicas.map((_, replica) => replica.workload.cpu) == [14, 1]
}
