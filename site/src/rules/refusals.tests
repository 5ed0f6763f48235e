import ./samples { cluster_in, put }

test "each machine gives all of its own reasons" {
  var cluster = cluster_in([:a, :a, :b, :b, :b, :c])
  put(edit cluster, "db-1", 4, 20, host: 0, stays_apart: true)
  put(edit cluster, "encoder", 7, 15, host: 2)
  put(edit cluster, "db-2", 4, 20, stays_apart: true)
  cluster.drain(3)
  cluster.fail_zone(:c)

  waiting = cluster.replicas["db-2"]
  expect refusals(cluster, waiting, 0) == [:zone_has("db-1"), :short_of_memory(8)]
  expect refusals(cluster, waiting, 1) == [:zone_has("db-1")]
  expect refusals(cluster, waiting, 2) == [:short_of_cpu(3), :short_of_memory(3)]
  expect refusals(cluster, waiting, 3) == [:draining]
  expect refusals(cluster, waiting, 4) == []
  expect refusals(cluster, waiting, 5) == [:zone_down]
}
