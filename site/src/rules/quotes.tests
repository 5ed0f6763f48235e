import ./samples { cluster_in, hosts, put, troubled_cluster }
import ./scheduler

test "a quote has no preview unless she may add its machines, and each copy goes once to a new one" {
  var cluster = cluster_in([:a, :a, :a, :a, :a])
  put(edit cluster, "web", 5, 5)
  (in_a, in_b) = (Order { size: :large, zone: :a }, Order { size: :large, zone: :b })
  start = Move { name: "web", from: none, to: 5 }
  expect preview(cluster, Quote { orders: [in_a], moves: [start] }).map(hosts) == [5]
  for quote in [
    Quote { orders: [in_a, in_a], moves: [start] },
    Quote { orders: [Order { ..in_a, size: :small }], moves: [start] },
    Quote { orders: [in_a], moves: [Move { ..start, to: 4 }] },
    Quote { orders: [in_a, in_b], moves: [start, Move { name: "web", from: 5, to: 6 }] },
  ] {
    expect preview(cluster, quote) is none
  }
}

// Why a quote that covers nothing would leave this copy out.
fn reason_for(cluster: Cluster, replica: Replica) -> Omission {
  omission(cluster, cluster, replica, 0)
}

test "each reason that no new machine can help is told from the others" {
  var cluster = cluster_in([:a, :a, :a, :a, :a, :a, :b, :c])
  put(edit cluster, "db-1", 1, 1, host: 6, stays_apart: true)
  put(edit cluster, "db-2", 1, 1, stays_apart: true)
  put(edit cluster, "huge", 12, 49)
  waiting = copy cluster.replicas["db-2"]
  expect reason_for(cluster, cluster.replicas["huge"]) == :too_large
  expect reason_for(cluster, waiting) == :crowded_out
  cluster.fail_zone(:c)
  expect reason_for(cluster, waiting) == :siblings_or_full
  cluster.fail_zone(:a)
  expect reason_for(cluster, waiting) == :siblings
  cluster.fail_zone(:b)
  expect reason_for(cluster, waiting) == :all_down
  cluster.restore_zone(:a)
  expect reason_for(cluster, waiting) == :all_full
}

test "a quote only blames its limits on machines if it has reached one that keeps the copy out" {
  var times_blamed = 0
  for seed in 0..2000 {
    cluster = troubled_cluster(seed)
    stuck = scheduler.stuck(cluster)
    quote = offer(cluster, stuck) else Quote { orders: [], moves: [] }
    grown = with_machines(cluster, quote.orders) else panic("it was offered")
    after = preview(cluster, quote) else panic("it was offered")
    for name in omissions(cluster, stuck, quote.moves, after).get(:crowded_out) else [] {
      zones = Zone.all.filter(
        zone => not after.failed_zones.has(zone) and not after.bars(after.replicas[name], zone)
      )
      is_at_limit = quote.orders.size == 3 or zones.all(zone => grown.zone_size(zone) == 6)
      expect (seed, name, not zones.is_empty() and is_at_limit) == (seed, name, true)
      times_blamed += 1
    }
  }

  expect times_blamed >= 100
}
