import ./samples { cluster_in, put, troubled_cluster }

fn quote_for(cluster: Cluster) -> Quote {
  find_quote(cluster, scheduler.stuck(cluster)) else Quote { orders: [], moves: [] }
}

test "a copy that doesn't fit is passed over, and the quote stops at twelve" {
  var cluster = cluster_in([])
  put(edit cluster, "huge", 13, 1)
  for number in 1..=4 { put(edit cluster, "large-{number}", 7, 7) }
  for number in 1..=10 { put(edit cluster, "small-{number}", 1, 1) }
  expect quote_for(cluster).moves.map(move => move.name)
    == List.filled_by(12, i => if i < 3 { "large-{i + 1}" } else { "small-{i - 2}" })
}

// Eleven copies leave 34 GiB on three machines, but never more than 18 on one. Each copy that's
// refused takes a whole search, which is the slowest kind of queue that's known.
test "the one copy that still fits is found behind hundreds that nearly do" {
  var cluster = cluster_in([])
  for number in 1..=11 {
    put(edit cluster, "first-{number}", 1, 10, priority: :urgent)
  }

  for cpu in 1..=12 {
    for memory in 19..=48 { put(edit cluster, "w{cpu}x{memory}", cpu, memory) }
  }

  put(edit cluster, "last", 1, 18, priority: :batch)
  moves = quote_for(cluster).moves
  expect moves.size == 12 and moves[11].name == "last"
}

test "each machine in turn goes to the zone with the fewest, and to the earliest of those" {
  var cluster = cluster_in([:a, :a, :a, :b, :b, :c])
  for number in 1..=3 { put(edit cluster, "wide-{number}", 9, 1) }
  expect quote_for(cluster).orders.map(order => order.zone) == [:c, :b, :c]
}

test "a copy can take the zone that its sibling leaves, if that's cheaper" {
  // Zone A can take one more machine. The cache can only go to B, on a machine with room to spare.
  var cluster = cluster_in([:a, :a, :a, :a, :a, :b])
  cluster.fail_zone(:c)
  put(edit cluster, "db-1", 1, 16, host: 0, stays_apart: true)
  put(edit cluster, "db-2", 1, 16, stays_apart: true)
  put(edit cluster, "cache-1", 1, 30, host: 1, stays_apart: true)
  put(edit cluster, "cache-2", 1, 30, stays_apart: true)
  cluster.grow("db-1", 0, [])
  for host in [0, 2, 3, 4, 5] { cluster.drain(host) }

  quote = quote_for(cluster)
  expect quote.orders == [Order { size: :high_memory, zone: :b }, Order { size: :small, zone: :a }]
  expect quote.moves.map(move => (move.name, move.to)) == [("cache-2", 6), ("db-1", 6), ("db-2", 7)]
}

// The rest is a plain model of the README's rules for a quote. It buys every set of machines, and
// has the Cluster try the copies on them.
type Purchase { price: Int, count: Int, cluster: Cluster }

const prices: List<(MachineSize, Int)> = [
  (:small, 120), (:high_memory, 280), (:compute, 320), (:large, 360),
]

// A kind is one of the four sizes in one of the three zones.
fn purchases(start: Purchase, first_kind: Int = 0) -> List<Purchase> {
  var found: List<Purchase> = [start]
  if start.count == 3 { return found }
  for kind in first_kind..12 {
    (size, price) = prices[kind % 4]
    var cluster = copy start.cluster
    cluster.add_machine(Order { size, zone: Zone.all[kind / 4] }) catch _ { continue }
    found.append(
      purchases(Purchase { price: start.price + price, count: start.count + 1, cluster }, kind)
    )
  }

  found
}

// The order only matters among siblings that stay apart, so any of those may go first.
fn can_place(cluster: Cluster, names: [Text], first_host: Int) -> Bool {
  first = cluster.replicas[names.first() else return true]
  for name in names {
    if name != first.name and not first.must_avoid(cluster.replicas[name]) { continue }
    for host in first_host..cluster.machines.size {
      if not cluster.accepts(cluster.replicas[name], host) { continue }
      var next = copy cluster
      next.place(name, host)
      if can_place(next, names.filter(other => other != name), first_host) { return true }
    }
  }

  false
}

// The copies that are covered, the price, and the number of machines.
fn model_quote(cluster: Cluster) -> (List<Text>, Int, Int) {
  choices =
    purchases(Purchase { price: 0, count: 0, cluster }).sorted_by(one => (one.price, one.count))
  var covered = List<Text>(), best = 0
  for replica in scheduler.stuck(cluster) {
    wanted = covered + [replica.name]
    best =
      choices.find_where(one => can_place(one.cluster, wanted, cluster.machines.size)) else continue
    covered = wanted
  }

  (covered, choices[best].price, choices[best].count)
}

test "a quote has the copies, the price and the number of machines that trying everything finds" {
  set_time_limit(2m)
  var prices_seen = Set<Int>()
  for seed in 0..400 {
    cluster = troubled_cluster(seed)
    quote = quote_for(cluster)
    names = quote.moves.map(move => move.name).sorted()
    (covered, price, count) = model_quote(cluster)
    expect (seed, names, quote.price(), quote.orders.size) == (seed, covered.sorted(), price, count)
    prices_seen.add(price)
  }

  expect prices_seen.size >= 20
}
