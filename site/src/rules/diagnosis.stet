// Looks at the cluster as a whole, to say why a copy fits nowhere.
import ./cluster { Cluster, cpu_on, is_allowed, memory_on }
import ./model { Machine, Replica, Resources, Workload, Zone }
import ./plans { is_rearranged, is_settled, takes_work }
import ./scheduler { can_go_by_evicting }

part proofs/diagnosis

// Moves alone can only help if the free room is `scattered`. With `too_little_free`, a move may
// still let the copy evict its way in.
pub type Obstacle = all_closed | too_large | no_zone_left | too_little_free | scattered

// The totals leave out machines that are down or draining, since nothing can go there.
pub fn total_free(cluster: Cluster) -> Resources {
  claim result.cpu == free_in(cluster, :cpu) and result.memory == free_in(cluster, :memory)

  total(cluster.open_hosts().map(host => cluster.free(host)))
}

// What's free on the open machines of the zones where a copy has no sibling to avoid.
pub fn free_for(cluster: Cluster, replica: Replica) -> Resources {
  claim result.cpu == free_where_allowed(cluster, replica, :cpu)
  claim result.memory == free_where_allowed(cluster, replica, :memory)

  total(cluster.hosts()
    .map(host => if cluster.allows(replica, host) { cluster.free(host) } else { Resources {} }))
}

pub fn total_capacity(cluster: Cluster) -> Resources {
  total(cluster.open_hosts().map(host => cluster.machines[host].capacity()))
}

fn total(parts: [Resources]) -> Resources {
  Resources { cpu: parts.sum(part => part.cpu), memory: parts.sum(part => part.memory) }
}

// At least this much of both the cores and the memory is free.
pub fn idle_percent(cluster: Cluster) -> Int {
  if cluster.open_hosts().is_empty() { return 0 }

  (free, capacity) = (total_free(cluster), total_capacity(cluster))
  min(free.cpu * 100 / capacity.cpu, free.memory * 100 / capacity.memory)
}

pub fn obstacle(cluster: Cluster, replica: Replica) -> Obstacle {
  claim is_true(result, cluster, replica)

  // No reason is given that's only true for want of machines.
  claim if result != :all_closed { not is_true(:all_closed, cluster, replica) }
  claim if result is not :all_closed | :too_large { not is_true(:too_large, cluster, replica) }

  // It only blames the free room if some machine would take such a copy once it was cleared.
  claim if result is :scattered | :too_little_free {
    any host in 0..cluster.machines.size { could_host(cluster, replica, host) }
  }

  open = cluster.open_hosts()
  needs = replica.needs()
  if open.is_empty() { return :all_closed }
  if not open.any(host => needs.fits_in(cluster.machines[host].capacity())) { return :too_large }

  // This leaves out any leak, since a sibling could give up its zone for a machine of that size.
  large = open.filter(host => replica.workload.needs().fits_in(cluster.machines[host].capacity()))
  if not large.any(host => cluster.allows(replica, host)) { return :no_zone_left }
  if needs.fits_in(total_free(cluster)) { :scattered } else { :too_little_free }
}

// Unless the room is scattered, no way of rearranging the copies gets this one onto an open
// machine. That covers every series of moves, however long.
pub proof fn moves_cannot_help(before: Cluster, after: Cluster, name: Text) {
  require before.replicas.has(name) and not is_settled(before, before.replicas[name])
  require is_rearranged(before, after)
  claim if obstacle(before, before.replicas[name]) returns reason and reason != :scattered {
    after.replicas.get(name)?.host == before.replicas[name].host
  }

  // Where the page says flatly that no move can help, the copy can't evict its way in afterward.
  claim if obstacle(before, before.replicas[name]) is :too_large | :no_zone_left {
    every host in 0..after.machines.size {
      not can_go_by_evicting(after, before.replicas[name], host)
    }
  }

  if is_true(:no_zone_left, before, before.replicas[name]) {
    prove every host in 0..after.machines.size {
      not could_host(after, before.replicas[name], host)
    } by {
      no_zone_frees_up(before, after, name, host)
    }
  }

  if is_settled(after, after.replicas[name]) {
    needs_free_room(before, after, name, :cpu)
    needs_free_room(before, after, name, :memory)
  }
}

spec fn is_true(reason: Obstacle, cluster: Cluster, replica: Replica) -> Bool {
  has_enough = need(replica, :cpu) <= free_in(cluster, :cpu)
    and need(replica, :memory) <= free_in(cluster, :memory)
  match reason {
    :all_closed => every host in 0..cluster.machines.size { not takes_work(cluster, host) }
    :too_large => every host, machine in cluster.machines {
      not takes_work(cluster, host)
        or need(replica, :cpu) > machine.cpu
        or need(replica, :memory) > machine.memory
    }
    :no_zone_left => every host in 0..cluster.machines.size {
      not could_host(cluster, replica, host)
    }
    :too_little_free => not has_enough
    :scattered => has_enough
  }
}

spec fn could_host(cluster: Cluster, replica: Replica, host: Int) -> Bool {
  is_allowed(cluster, replica, host) and is_large_enough(cluster.machines[host], replica.workload)
}

spec fn is_large_enough(machine: Machine, workload: Workload) -> Bool {
  workload.cpu <= machine.cpu and workload.memory <= machine.memory
}

type Resource = cpu | memory

spec fn need(replica: Replica, resource: Resource) -> Int {
  if resource == :cpu { replica.workload.cpu } else { replica.workload.memory + replica.leaked }
}

spec fn free_in(cluster: Cluster, resource: Resource) -> Int {
  range_list(0, cluster.machines.size).sum(host => free_on(cluster, host, resource))
}

spec fn free_where_allowed(cluster: Cluster, replica: Replica, resource: Resource) -> Int {
  range_list(0, cluster.machines.size).sum(host => if is_allowed(cluster, replica, host) {
    free_on(cluster, host, resource)
  } else {
    0
  })
}

spec fn free_on(cluster: Cluster, host: Int, resource: Resource) -> Int {
  if not takes_work(cluster, host) { return 0 }
  match resource {
    :cpu => cluster.machines[host].cpu - cpu_on(cluster.replicas, host)
    :memory => cluster.machines[host].memory - memory_on(cluster.replicas, host)
  }
}
