// Looks at the cluster as a whole, to say why a copy fits nowhere.
import ./cluster { Cluster }
import ./model { Replica, Resources }

// Moves alone can only help if the free room is `scattered`. With `too_little_free`, a move may
// still let the copy evict its way in.
pub type Obstacle = all_closed | too_large | no_zone_left | too_little_free | scattered

// The totals leave out machines that are down or draining, since nothing can go there.
pub fn total_free(cluster: Cluster) -> Resources {
  total(cluster.open_hosts().map(host => cluster.free(host)))
}

pub fn total_capacity(cluster: Cluster) -> Resources {
  total(cluster.open_hosts().map(host => cluster.machines[host].capacity()))
}

fn total(parts: [Resources]) -> Resources {
  Resources { cpu: parts.sum(part => part.cpu), memory: parts.sum(part => part.memory) }
}

// At least this much of both the cores and the memory is free.
pub fn idle_percent(cluster: Cluster) -> Int {
  if cluster.open_hosts().is_empty() { return 0 }

  (free, capacity) = (total_free(cluster), total_capacity(cluster))
  min(free.cpu * 100 / capacity.cpu, free.memory * 100 / capacity.memory)
}

pub fn obstacle(cluster: Cluster, replica: Replica) -> Obstacle {
  open = cluster.open_hosts()
  needs = replica.needs()
  if open.is_empty() { return :all_closed }
  if not open.any(host => needs.fits_in(cluster.machines[host].capacity())) { return :too_large }
  if not open.any(host => cluster.allows(replica, host)) { return :no_zone_left }
  if needs.fits_in(total_free(cluster)) { :scattered } else { :too_little_free }
}
