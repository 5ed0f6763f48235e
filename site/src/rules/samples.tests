// Small clusters for the tests of the rules.
import random
import ./cluster { Cluster }
import ./model { Amount, Machine, Priority, Workload, Zone }
import ./simulation { Simulation }

// Each machine has 8 cores and 32 GiB, and is named by its position, as in "m0".
pub fn cluster_in(zones: [Zone]) -> Cluster {
  Cluster(List.filled_by(zones.size, i => Machine {
    name: "m{i}",
    zone: zones[i],
    cpu: 8,
    memory: 32,
    price: 240,
  }))
}

// Adds a copy. One that's named "web-2" belongs to the workload "web".
pub fn put(
  edit cluster: Cluster,
  name: Str,
  cpu: Amount,
  memory: Amount,
  host: Int? = none,
  priority: Priority = :standard,
  stays_apart: Bool = false,
) {
  cluster.add(name, Workload { name: name.cut('-').0, cpu, memory, priority, stays_apart })
  if host is some(machine) { cluster.place(name, machine) }
}

pub fn hosts(cluster: Cluster) -> List<Int?> { cluster.replicas.map((_, replica) => replica.host) }

// Four machines with copies strewn over them, and some left waiting. One machine may be draining.
pub fn crowded_cluster(seed: Int) -> Cluster {
  var rng = random.new(seed)
  var cluster = cluster_in([:a, :a, :b, :c])
  for workload in 0..7 {
    (cpu, memory) = (1 + rng.below(5), 1 + rng.below(18))
    (priority, stays_apart) = (Priority.all[rng.below(3)], rng.chance(0.4))
    for number in 0..=rng.below(2) {
      name = "w{workload}-{number}"
      put(edit cluster, name, cpu, memory, priority: priority, stays_apart: stays_apart)
      host = rng.below(4)
      if cluster.accepts(cluster.replicas[name], host) { cluster.place(name, host) }
    }
  }

  if rng.chance(0.2) { cluster.drain(rng.below(4)) }
  cluster
}

// A forecast goes by the scheduler's choices. This takes real steps, and watches the copies.
pub fn stopped_while_settling(edit simulation: Simulation) -> Set<Text> {
  var stopped = Set<Text>()
  for _ in 0..40 {
    before = copy simulation.cluster.replicas
    simulation.step()
    for name, was in before {
      if was.is_running() and not simulation.cluster.replicas[name].is_running() {
        stopped.add(name)
      }
    }
  }

  stopped
}

// Some zones are full or down, most machines are closed, and some copies have leaked.
pub fn troubled_cluster(seed: Int) -> Cluster {
  var rng = random.new(seed), zones = List<Zone>()
  for zone in Zone.all { zones.grow_by(3 + rng.below(4), zone) }
  var cluster = cluster_in(zones)
  for workload in 0..2 + rng.below(3) {
    scale = [3, 7, 13][rng.below(3)]
    (cpu, memory) = (1 + rng.below(scale), 1 + rng.below(4 * scale))
    (priority, stays_apart) = (Priority.all[rng.below(3)], rng.chance(0.6))
    for number in 0..=rng.below(3) {
      (name, host) = ("w{workload}-{number}", rng.below(zones.size))
      put(edit cluster, name, cpu, memory, priority: priority, stays_apart: stays_apart)
      if rng.chance(0.3) or not cluster.accepts(cluster.replicas[name], host) { continue }
      cluster.place(name, host)
      for _ in 0..rng.below(2) * rng.below(cluster.free(host).memory + 1) {
        cluster.grow(name, host, [])
      }
    }
  }

  for host in cluster.hosts() {
    if cluster.residents(host).is_empty() or rng.chance(0.8) { cluster.drain(host) }
  }

  if rng.chance(0.2) { cluster.fail_zone(Zone.all[rng.below(3)]) }
  cluster
}
