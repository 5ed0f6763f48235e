// The lemmas behind `moves_cannot_help`.
part of diagnosis

// No copy leaves the open machines, so what a newcomer takes there was free to begin with.
proof fn needs_free_room(before: Cluster, after: Cluster, name: Text, resource: Resource) {
  require is_rearranged(before, after)
  require before.replicas.has(name) and after.replicas.has(name)
  require not is_settled(before, before.replicas[name]) and is_settled(after, after.replicas[name])
  claim need(before.replicas[name], resource) <= free_in(before, resource)

  counts_by_copy(before, resource)
  counts_by_copy(after, resource)
  prove free_in(after, resource) >= 0
  prove capacity_in(after, resource) == capacity_in(before, resource)
  (earlier, later) = (before.replicas.values(), after.replicas.values())
  prove earlier.size == later.size
  prove every i in 0..earlier.size { earlier[i].name == later[i].name }
  prove every i in 0..earlier.size {
    share(before, earlier[i], resource) <= share(after, later[i], resource)
  }

  if earlier.find_where(one => one.name == name) is some(at) {
    sum_gains(
      earlier.map(one => share(before, one, resource)),
      later.map(one => share(after, one, resource)),
      at,
    )
  }

  prove load(after, resource) >= load(before, resource) + need(before.replicas[name], resource)
}

// If no item shrinks, the sum gains at least what any one item does.
proof fn sum_gains(earlier: [Int], later: [Int], at: Int) {
  require earlier.size == later.size and 0 <= at
  require every i in 0..earlier.size { earlier[i] <= later[i] }
  claim later.sum() - earlier.sum() >= if at < earlier.size { later[at] - earlier[at] } else { 0 }

  if earlier.size > 0 {
    sum_gains(earlier[..earlier.size - 1], later[..later.size - 1], at)
  }
}

// What's reserved on the open machines can be added up by machine or by copy.
proof fn counts_by_copy(cluster: Cluster, resource: Resource) {
  claim free_in(cluster, resource) == capacity_in(cluster, resource) - load(cluster, resource)

  hosts = range_list(0, cluster.machines.size)
  prove every one in cluster.replicas.values() {
    share(cluster, one, resource) == hosts.sum(host => share_on(cluster, one, host, resource))
  } by {
    has_one_host(cluster, one, resource, cluster.machines.size)
  }

  sum_by_rows_or_columns(
    cluster.replicas.values(),
    hosts,
    (one, host) => share_on(cluster, one, host, resource),
    one => share(cluster, one, resource),
    host => capacity_on(cluster, host, resource) - free_on(cluster, host, resource),
  )
}

proof fn has_one_host(cluster: Cluster, replica: Replica, resource: Resource, count: Int) {
  require count >= 0
  claim range_list(0, count).sum(host => share_on(cluster, replica, host, resource))
    == if replica.host is some(own) and own < count { share(cluster, replica, resource) } else { 0 }

  if count > 0 { has_one_host(cluster, replica, resource, count - 1) }
}

spec fn load(cluster: Cluster, resource: Resource) -> Int {
  cluster.replicas.values().sum(one => share(cluster, one, resource))
}

spec fn share(cluster: Cluster, replica: Replica, resource: Resource) -> Int {
  if is_settled(cluster, replica) { need(replica, resource) } else { 0 }
}

spec fn share_on(cluster: Cluster, replica: Replica, host: Int, resource: Resource) -> Int {
  if replica.host == host and takes_work(cluster, host) { need(replica, resource) } else { 0 }
}

spec fn capacity_in(cluster: Cluster, resource: Resource) -> Int {
  range_list(0, cluster.machines.size).sum(host => capacity_on(cluster, host, resource))
}

spec fn capacity_on(cluster: Cluster, host: Int, resource: Resource) -> Int {
  if not takes_work(cluster, host) { return 0 }
  if resource == :cpu { cluster.machines[host].cpu } else { cluster.machines[host].memory }
}

// If every zone that could hold a copy had a sibling, the one that left this zone has pushed a
// second out of its own, and that a third. There are only three zones, so it has nowhere to be.
proof fn no_zone_frees_up(before: Cluster, after: Cluster, name: Text, host: Int) {
  require is_rearranged(before, after) and 0 <= host < after.machines.size
  require before.replicas.has(name) and is_true(:no_zone_left, before, before.replicas[name])
  claim not could_host(after, before.replicas[name], host)

  if could_host(after, before.replicas[name], host) {
    first = after.machines[host].zone
    second = new_zone_of_sibling(before, after, name, first)
    third = new_zone_of_sibling(before, after, name, second)
    fourth = new_zone_of_sibling(before, after, name, third)
    prove first != second and first != third and first != fourth
    prove second != third and second != fourth and third != fourth
  }
}

// Where the sibling of `name` that was in `zone` is now.
spec fn new_zone_of_sibling(before: Cluster, after: Cluster, name: Text, zone: Zone) -> Zone {
  require is_rearranged(before, after)
  require before.replicas.has(name) and is_true(:no_zone_left, before, before.replicas[name])
  require has_machine_for(before, before.replicas[name].workload, zone)
  claim has_machine_for(before, before.replicas[name].workload, result)
  claim any other, was in before.replicas {
    before.replicas[name].must_avoid(was)
      and before.zone_of(was) == zone
      and after.replicas.get(other) is some(now)
      and after.zone_of(now) == result
  }

  sibling = before.replicas.values()
      .first_where(one => before.replicas[name].must_avoid(one) and before.zone_of(one) == zone)
    else return zone
  after.zone_of(after.replicas[sibling.name]) else zone
}

spec fn has_machine_for(cluster: Cluster, workload: Workload, zone: Zone) -> Bool {
  any host, machine in cluster.machines {
    takes_work(cluster, host) and machine.zone == zone and is_large_enough(machine, workload)
  }
}
