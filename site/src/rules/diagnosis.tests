import ./fleet
import ./samples { cluster_in, crowded_cluster, put }

test "each obstacle is told from the others" {
  var cluster = cluster_in([:a, :b, :c])
  put(edit cluster, "db-1", 5, 4, host: 0, stays_apart: true)
  put(edit cluster, "db-2", 5, 4, host: 1, stays_apart: true)
  put(edit cluster, "db-3", 5, 4, stays_apart: true)
  for cpu in [6, 7, 9] { put(edit cluster, "needs{cpu}", cpu, 1) }
  cluster.fail_zone(:c)
  expect obstacle(cluster, cluster.replicas["db-3"]) == :no_zone_left
  expect obstacle(cluster, cluster.replicas["needs6"]) == :scattered
  expect obstacle(cluster, cluster.replicas["needs7"]) == :too_little_free
  expect obstacle(cluster, cluster.replicas["needs9"]) == :too_large
  expect idle_percent(cluster) == 37

  for host in 0..2 { cluster.drain(host) }
  expect obstacle(cluster, cluster.replicas["needs6"]) == :all_closed
  expect idle_percent(cluster) == 0
}

test "when the diagnosis says that moves can't help, the search finds none" {
  for seed in 0..500 {
    cluster = crowded_cluster(seed)
    for replica in scheduler.queue(cluster) {
      expect obstacle(cluster, replica) == :scattered
        or plans.propose(cluster, replica.name) is none
    }
  }
}

test "with too little free, a move can still lead to an eviction that makes room" {
  var cluster = cluster_in([:a, :a])
  put(edit cluster, "web", 2, 2, host: 0)
  put(edit cluster, "job", 6, 2, host: 0, priority: :batch)
  put(edit cluster, "api", 6, 2, host: 1)
  put(edit cluster, "large", 8, 2)
  large = copy cluster.replicas["large"]
  expect obstacle(cluster, large) == :too_little_free and scheduler.choose(cluster, large) is none

  cluster.place("web", 1)
  expect scheduler.choose(cluster, large)?.victims == ["job"]
}

test "a zone whose machines are all too small isn't a zone that's left" {
  var cluster = fleet.empty_cluster()
  for host in [8, 11] { cluster.drain(host) }
  put(edit cluster, "db-1", 10, 40, host: 0, stays_apart: true)
  put(edit cluster, "db-2", 10, 40, host: 4, stays_apart: true)
  put(edit cluster, "db-3", 10, 40, stays_apart: true)
  expect obstacle(cluster, cluster.replicas["db-3"]) == :no_zone_left
}
