import ./samples { cluster_in, crowded_cluster, put }

fn choice(cluster: Cluster, name: Str) -> Placement? { choose(cluster, cluster.replicas[name]) }

test "the queue has the most urgent first, then the largest, and includes copies that must move" {
  var cluster = cluster_in([:a, :a])
  put(edit cluster, "settled", 1, 1, host: 0)
  put(edit cluster, "batch", 8, 32, priority: :batch)
  put(edit cluster, "leaving", 1, 1, host: 1)
  put(edit cluster, "large", 4, 4)
  put(edit cluster, "urgent", 1, 1, priority: :urgent)
  cluster.drain(1)
  expect queue(cluster).map(replica => replica.name) == ["urgent", "large", "leaving", "batch"]
}

test "a copy is packed onto the fullest machine, in the zone with the fewest of its kind" {
  var cluster = cluster_in([:a, :b, :b])
  put(edit cluster, "web-1", 2, 4, host: 0)
  put(edit cluster, "large", 4, 20, host: 0)
  put(edit cluster, "small", 1, 1, host: 2)
  put(edit cluster, "web-2", 2, 4)
  put(edit cluster, "api", 2, 4)
  expect choice(cluster, "web-2") == Placement { host: 2 }
  expect choice(cluster, "api") == Placement { host: 0 }
}

test "an eviction takes two batch copies before one standard copy, and spares what it can" {
  var cluster = cluster_in([:a, :a])
  put(edit cluster, "web", 8, 8, host: 0)
  put(edit cluster, "api", 2, 2, host: 1)
  for name in ["job-1", "job-2", "job-3"] {
    put(edit cluster, name, 2, 2, host: 1, priority: :batch)
  }

  put(edit cluster, "sale", 4, 4, priority: :urgent)
  expect choice(cluster, "sale") == Placement { host: 1, victims: ["job-2", "job-3"] }
}

test "among victims of one priority, an eviction takes the fewest, and then spreads the copies" {
  var cluster = cluster_in([:c, :a, :a, :b])
  for name in ["job-1", "job-2"] { put(edit cluster, name, 4, 2, host: 0, priority: :batch) }
  put(edit cluster, "api-1", 8, 2, host: 1)
  put(edit cluster, "near", 8, 2, host: 2, priority: :batch)
  put(edit cluster, "far", 8, 2, host: 3, priority: :batch)
  put(edit cluster, "api-2", 8, 2)
  expect choice(cluster, "api-2") == Placement { host: 3, victims: ["far"] }
}

test "a copy is stuck if evicting all lesser work wouldn't be enough" {
  var cluster = cluster_in([:a])
  put(edit cluster, "web", 5, 8, host: 0)
  put(edit cluster, "job", 2, 2, host: 0, priority: :batch)
  put(edit cluster, "api", 4, 4)
  expect choice(cluster, "api") is none
}

test "a copy evicts nobody just to leave a draining machine" {
  var cluster = cluster_in([:a, :a])
  put(edit cluster, "sale", 4, 4, host: 0, priority: :urgent)
  put(edit cluster, "job", 8, 2, host: 1, priority: :batch)
  cluster.drain(0)
  expect choice(cluster, "sale") is none
}

fn is_carried_out(take cluster: Cluster, name: Str, host: Int, victims: [Text]) -> Bool {
  cluster.preempt(name, host, victims) catch _ { return false }
  true
}

// The claims work out what fits by sums of their own. This asks the Cluster.
test "the Cluster carries out each eviction that's chosen, and none that spares a victim" {
  var victim_counts = Set<Int>()
  for seed in 0..3000 {
    cluster = crowded_cluster(seed)
    for replica in queue(cluster) {
      chosen = choose(cluster, replica) else continue
      expect is_carried_out(cluster, replica.name, chosen.host, chosen.victims)
      for spared in chosen.victims {
        others = chosen.victims.filter(victim => victim != spared)
        expect not is_carried_out(cluster, replica.name, chosen.host, others)
      }

      victim_counts.add(chosen.victims.size)
    }
  }

  expect victim_counts == Set.of([0, 1, 2, 3])
}
