// The lemmas behind what a quote does to the bill.
part of quotes

// Moves only change the bill by emptying a retiring machine, and none of the new ones is retiring.
proof fn bill_falls_by_savings(before: Cluster, orders: [Order], grown: Cluster, after: Cluster) {
  require has_only_added(before, orders, grown) and is_rearranged(grown, after)
  claim bill(after) == bill(grown) - savings(before, after)

  prove every name, _ in after.replicas { grown.replicas.has(name) }
  prove every host in 0..grown.machines.size { not is_gone(grown, host) or is_gone(after, host) }
  prove every host in 0..grown.machines.size {
    charge(after, host) == charge(grown, host) - saving(before, after, host)
  }

  charges_add_up(before, grown, after, grown.machines.size)
}

proof fn charges_add_up(before: Cluster, grown: Cluster, after: Cluster, count: Int) {
  require count >= 0
  require every host in 0..count {
    charge(after, host) == charge(grown, host) - saving(before, after, host)
  }

  claim range_list(0, count).sum(host => charge(after, host))
    == range_list(0, count).sum(host => charge(grown, host))
      - range_list(0, min(count, before.machines.size)).sum(host => saving(before, after, host))

  if count > 0 { charges_add_up(before, grown, after, count - 1) }
}
