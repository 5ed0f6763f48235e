import ./model { Machine }
import ./samples { cluster_in, crowded_cluster, hosts, put }
import ./scheduler

test "one move joins two gaps" {
  var cluster = cluster_in([:a, :a])
  put(edit cluster, "web-1", 4, 4, host: 0)
  put(edit cluster, "web-2", 4, 4, host: 1)
  put(edit cluster, "large", 6, 6)
  expect propose(cluster, "large")
    == [Move { name: "web-1", from: 0, to: 1 }, Move { name: "large", from: none, to: 0 }]
}

test "two copies aren't swapped if neither can go first, though the end would fit" {
  var cluster = cluster_in([:a, :a])
  put(edit cluster, "wide-1", 4, 14, host: 0)
  put(edit cluster, "thin-1", 1, 14, host: 0)
  put(edit cluster, "wide-2", 4, 14, host: 1)
  put(edit cluster, "thin-2", 1, 14, host: 1)
  put(edit cluster, "large", 6, 1)
  expect propose(cluster, "large") is none

  swap = [Move { name: "wide-1", from: 0, to: 1 }, Move { name: "thin-2", from: 1, to: 0 }]
  expect rehearse(cluster, swap) is none
}

test "a sibling is moved out of the only zone that has room" {
  var cluster = cluster_in([:a, :b, :c])
  put(edit cluster, "db-1", 2, 2, host: 0, stays_apart: true)
  put(edit cluster, "web", 5, 30, host: 1)
  put(edit cluster, "db-2", 2, 2, host: 2, stays_apart: true)
  cluster.grow("db-2", 2, [])
  cluster.drain(2)
  expect propose(cluster, "db-2")
    == [Move { name: "db-1", from: 0, to: 1 }, Move { name: "db-2", from: 2, to: 0 }]
}

test "a step has to say truly where its copy comes from" {
  var cluster = cluster_in([:a, :a, :a])
  put(edit cluster, "web", 1, 1, host: 0)
  first = Move { name: "web", from: 0, to: 1 }
  expect rehearse(cluster, [first, Move { name: "web", from: 1, to: 2 }]).map(hosts) == [2]
  expect rehearse(cluster, [first, Move { name: "web", from: 0, to: 2 }]) is none
  expect rehearse(cluster, [Move { ..first, from: none }]) is none
  expect rehearse(cluster, [Move { ..first, name: "nobody" }]) is none
  expect rehearse(cluster, [Move { ..first, to: 3 }]) is none
}

// "large" needs all of the wide machine, so each small copy has to move to the narrow one.
fn with_small_copies(count: Int) -> Cluster {
  var cluster = Cluster([
    Machine { name: "wide", zone: :a, cpu: 8, memory: 8, price: 160 },
    Machine { name: "narrow", zone: :a, cpu: 7, memory: 8, price: 140 },
  ])
  for number in 1..=count { put(edit cluster, "small-{number}", 1, 1, host: 0) }
  put(edit cluster, "large", 8, 1)
  cluster
}

test "a plan may have four moves before the copy's own, but not five" {
  expect propose(with_small_copies(4), "large").map(moves => moves.map(move => move.name))
    == ["small-1", "small-2", "small-3", "small-4", "large"]
  expect can_make_room(with_small_copies(5), "large", 5)
  expect propose(with_small_copies(5), "large") is none
}

// Tries every move of every copy, which is slow but plainly right.
fn can_make_room(cluster: Cluster, name: Str, moves: Int) -> Bool {
  if cluster.hosts().any(host => cluster.accepts(cluster.replicas[name], host)) { return true }
  if moves == 0 { return false }

  for other, replica in cluster.replicas {
    for host in cluster.hosts() {
      if not replica.is_running() or not cluster.accepts(replica, host) { continue }
      var next = copy cluster
      next.place(other, host)
      if can_make_room(next, name, moves - 1) { return true }
    }
  }

  false
}

test "on four machines, a plan is as short as any that trying every move can find" {
  set_time_limit(2m)
  var lengths_seen = Set<Int>()
  for seed in 0..1500 {
    cluster = crowded_cluster(seed)
    for replica in scheduler.queue(cluster) {
      fewest = [0, 1, 2, 3, 4].first_where(moves => can_make_room(cluster, replica.name, moves))
      proposed = propose(cluster, replica.name).map(moves => moves.size - 1)
      expect (seed, proposed) == (seed, fewest)
      lengths_seen.add(fewest else 5)
    }
  }

  expect lengths_seen.size == 6
}
