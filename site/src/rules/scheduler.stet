// Chooses where copies go, and whom they evict. It only proposes, and the Cluster decides.
import ./cluster { Cluster, can_go }
import ./model { Replica, Resources }

pub data Placement { host: Int, victims: List<Text> = [] }

// Whether a copy has no machine, or has to leave the one that it has.
pub fn needs_machine(cluster: Cluster, replica: Replica) -> Bool {
  cluster.draining.has(replica.host else return true)
}

// The copies that need a machine, in the order in which they're tried. Within a priority the
// largest go first, since small ones can fill the gaps afterward.
pub fn queue(cluster: Cluster) -> List<Replica> {
  var found = cluster.replicas.values().filter(replica => needs_machine(cluster, replica))
  found.sort_by(replica => (-replica.workload.priority.rank, -bulk(replica.needs())))
  found
}

// Sizes up processor and memory together. A standard machine has 4 GiB for each core.
pub fn bulk(resources: Resources) -> Int { resources.cpu * 4 + resources.memory }

// Returns none if the copy is stuck. One that's still running is in no hurry, and evicts nobody.
pub fn choose(cluster: Cluster, replica: Replica) -> Placement? {
  // If there's a machine with room, the copy goes to one and nobody is evicted.
  claim if any host in 0..cluster.machines.size { can_go(cluster, replica, host) } {
    result is some(chosen) and chosen.victims.is_empty() and can_go(cluster, replica, chosen.host)
  }

  if best_fit(cluster, replica) is some(host) { return Placement { host } }
  if replica.is_running() { none } else { gentlest_eviction(cluster, replica) }
}

// Prefers the zone that has the fewest of the workload's copies, and then the fullest machine.
fn best_fit(cluster: Cluster, replica: Replica) -> Int? {
  willing = cluster.hosts().filter(host => cluster.accepts(replica, host))
  willing.min_by(host => (siblings_near(cluster, replica, host), bulk(cluster.free(host))))
}

fn siblings_near(cluster: Cluster, replica: Replica, host: Int) -> Int {
  zone = cluster.machines[host].zone
  cluster.replicas.count(
    (_, other) => other.is_sibling_of(replica) and cluster.zone_of(other) == zone
  )
}

// Prefers the least important victims, then the fewest, and then the zone with the fewest copies.
fn gentlest_eviction(cluster: Cluster, replica: Replica) -> Placement? {
  var options = List<Placement>()
  for host in cluster.hosts() {
    if cluster.allows(replica, host)
        and victims_for(cluster, replica, host, replica.needs()) is some(victims) {
      options.push(Placement { host, victims })
    }
  }

  options.min_by(option => {
    ranks = option.victims.map(name => cluster.replicas[name].workload.priority.rank)
    (ranks.max() else 0, ranks.size, siblings_near(cluster, replica, option.host))
  })
}

// Returns the lesser copies to evict from a machine so that `wanted` is free there, or none if even
// evicting all of them wouldn't do. It starts from all, and spares each one that it can, beginning
// with the most important and the smallest.
pub fn victims_for(
  cluster: Cluster,
  evictor: Replica,
  host: Int,
  wanted: Resources,
) -> List<Text>? {
  var room = room_by_evicting(cluster, evictor, host)
  if not wanted.fits_in(room) { return none }

  var lesser = cluster.residents(host).filter(other => evictor.outranks(other))
  lesser.sort_by(other => (-other.workload.priority.rank, bulk(other.needs())))
  var victims = List<Text>()
  for other in lesser {
    room_if_spared = room.minus(other.needs())
    if wanted.fits_in(room_if_spared) { room = room_if_spared } else { victims.push(other.name) }
  }

  victims
}

// What a machine would have free if a copy evicted all the lesser work there.
pub fn room_by_evicting(cluster: Cluster, evictor: Replica, host: Int) -> Resources {
  var room = cluster.free(host)
  for other in cluster.residents(host) {
    if evictor.outranks(other) { room = room.plus(other.needs()) }
  }

  room
}
