// Quotes, which make room for stuck copies on new machines, and disturb nothing else.
import ./cluster { Cluster, bill, charge, has_added, is_gone, may_add_to, size_of }
import ./model { MachineSize, Move, Order, Quote, Replica, Zone }
import ./packing { max_covered, max_machines }
import ./plans { is_rearranged, moves_each_once }

part proofs/quotes

// Why a quote leaves a copy out. If several reasons are true, the earliest here is given.
pub type Omission =
  | too_large
  | all_down
  // Each zone that's up has a sibling now, or would once the quote was carried out.
  | siblings
  | siblings_once_quoted
  // Each zone that's up has no vacancy, or some have none and the rest have a sibling.
  | all_full
  | siblings_or_full
  // A new machine could take the copy, but the quote is at its limit on copies, or on machines.
  | past_limit
  | crowded_out

// The cluster with these machines added, or none if a zone wouldn't take one.
pub fn with_machines(cluster: Cluster, orders: [Order]) -> Cluster? {
  claim if result is some(grown) { has_only_added(cluster, orders, grown) }

  last = orders.last() else return copy cluster
  var grown = try with_machines(cluster, orders[..orders.size - 1])
  grown.add_machine(last) catch _ { return none }
  grown
}

pub spec fn has_only_added(before: Cluster, orders: [Order], after: Cluster) -> Bool {
  has_added(before, orders, after)
    and bill(after) == bill(before) + orders.sum(order => order.size.price)
    and identical(after.replicas, before.replicas)
    and identical(after.failed_zones, before.failed_zones)
    and identical(after.draining, before.draining)
    and identical(after.retiring, before.retiring)
}

// The cluster as it would be once a quote was carried out, or none if it can't be.
pub fn preview(cluster: Cluster, quote: Quote) -> Cluster? {
  claim if result is some(after) { has_come_true(cluster, quote, after) }

  for i, move in quote.moves {
    is_repeat = quote.moves[..i].any(earlier => earlier.name == move.name)
    if is_repeat or move.to < cluster.machines.size { return none }
  }

  grown = try with_machines(cluster, quote.orders)
  after = try plans.rehearse(grown, quote.moves)
  proof bill_falls_by_savings(cluster, quote.orders, grown, after)
  after
}

// Whether every covered copy runs on the new machine that was shown, no other copy is disturbed,
// and the bill has risen by the quoted price, less the machines that have finished retiring.
pub spec fn has_come_true(before: Cluster, quote: Quote, after: Cluster) -> Bool {
  has_added(before, quote.orders, after)
    and (every move in quote.moves {
      move.to >= before.machines.size and after.replicas.get(move.name)?.host == move.to
    })
    and (every name, was in before.replicas {
      after.replicas.get(name) == was or any move in quote.moves { move.name == name }
    })
    and bill(after)
      == bill(before) + quote.orders.sum(order => order.size.price) - savings(before, after)
}

spec fn savings(before: Cluster, after: Cluster) -> Int {
  range_list(0, before.machines.size).sum(host => saving(before, after, host))
}

spec fn saving(before: Cluster, after: Cluster, host: Int) -> Int {
  if is_gone(after, host) { charge(before, host) } else { 0 }
}

// The packing isn't trusted, so the claims here hold because its answer is checked on every call.
pub fn offer(cluster: Cluster, stuck: [Replica]) -> Quote? {
  claim if result is some(quote) {
    quote.orders.size <= 3 and 1 <= quote.moves.size <= 12 and preview(cluster, quote) is not none
  }

  quote = try packing.find_quote(cluster, stuck)
  if quote.orders.size > max_machines or not (1 <= quote.moves.size <= max_covered) {
    panic("the quote is the wrong size")
  }

  if preview(cluster, quote) is none { panic("the quote can't be carried out") }
  quote
}

// The stuck copies that a quote leaves out, by reason. `after` is its preview.
pub fn omissions(
  cluster: Cluster,
  stuck: [Replica],
  covered: [Move],
  after: Cluster,
) -> Map<Omission, List<Text>> {
  var found = Map<Omission, List<Text>>(), covered_ahead = 0
  for replica in stuck {
    if covered.any(move => move.name == replica.name) {
      covered_ahead += 1
    } else {
      found.get_or_insert(omission(cluster, after, replica, covered_ahead), []).push(replica.name)
    }
  }

  found
}

fn omission(cluster: Cluster, after: Cluster, replica: Replica, covered_ahead: Int) -> Omission {
  claim is_true(result, cluster, after, replica, covered_ahead)

  // The quote's limits are blamed exactly when a new machine could take the copy by itself, and the
  // quote would leave it a zone.
  claim (result is :past_limit | :crowded_out)
    == (could_buy_room(cluster, replica) and has_zone_left(after, replica))

  // No limit is blamed if, with the quote carried out, the copy would have no zone to go to anyway.
  claim if result is :all_full | :siblings_or_full | :past_limit | :crowded_out {
    has_zone_left(after, replica)
  }

  if not replica.needs().fits_in(MachineSize.large.capacity()) { return :too_large }

  up = Zone.all.filter(zone => not cluster.failed_zones.has(zone))
  if up.is_empty() { return :all_down }

  allowed = allowed_zones(cluster, replica)
  if allowed.is_empty() { return :siblings }
  if allowed_zones(after, replica).is_empty() { return :siblings_once_quoted }
  if not up.any(zone => cluster.vacancies(zone) > 0) { return :all_full }
  if not allowed.any(zone => cluster.vacancies(zone) > 0) { return :siblings_or_full }
  if covered_ahead == max_covered { :past_limit } else { :crowded_out }
}

fn allowed_zones(cluster: Cluster, replica: Replica) -> List<Zone> {
  Zone.all.filter(zone => not cluster.failed_zones.has(zone) and not cluster.bars(replica, zone))
}

spec fn is_true(
  reason: Omission,
  cluster: Cluster,
  after: Cluster,
  replica: Replica,
  covered_ahead: Int,
) -> Bool {
  match reason {
    :too_large => not fits_largest(replica)
    :all_down => every zone: Zone { cluster.failed_zones.has(zone) }
    :siblings => not has_zone_left(cluster, replica)
    :siblings_once_quoted => not has_zone_left(after, replica)
    :all_full => every zone: Zone {
      cluster.failed_zones.has(zone) or size_of(cluster, zone) >= 6
    }
    :siblings_or_full => every zone: Zone {
      not may_add_to(cluster, zone) or has_sibling(cluster, replica, zone)
    }
    :past_limit => covered_ahead == 12
    :crowded_out => covered_ahead != 12
  }
}

// Whether a machine that she may add would take this copy by itself.
spec fn could_buy_room(cluster: Cluster, replica: Replica) -> Bool {
  fits_largest(replica) and any zone: Zone {
    may_add_to(cluster, zone) and not has_sibling(cluster, replica, zone)
  }
}

spec fn has_zone_left(cluster: Cluster, replica: Replica) -> Bool {
  any zone: Zone {
    not cluster.failed_zones.has(zone) and not has_sibling(cluster, replica, zone)
  }
}

spec fn fits_largest(replica: Replica) -> Bool {
  replica.workload.cpu <= 12 and replica.workload.memory + replica.leaked <= 48
}

spec fn has_sibling(cluster: Cluster, replica: Replica, zone: Zone) -> Bool {
  any _, other in cluster.replicas { replica.must_avoid(other) and cluster.zone_of(other) == zone }
}
