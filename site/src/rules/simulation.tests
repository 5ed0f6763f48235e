import random
import ./fleet
import ./samples { cluster_in, crowded_cluster, hosts, put }

fn events_after(edit simulation: Simulation, steps: Int) -> List<Event> {
  for _ in 0..steps { simulation.step() }
  simulation.log.map(entry => entry.event)
}

test "an evicted copy starts again where there's room" {
  var cluster = cluster_in([:a, :b])
  put(edit cluster, "job", 2, 2, host: 0, priority: :batch)
  put(edit cluster, "web", 4, 4, host: 1)
  put(edit cluster, "huge", 9, 9, priority: :urgent)
  put(edit cluster, "api", 8, 8)
  var simulation = Simulation { cluster }
  expect events_after(edit simulation, 2) == [
    :evicted("job", 0, "api"),
    :placed(Move { name: "api", from: none, to: 0 }),
    :placed(Move { name: "job", from: none, to: 1 }),
  ]
  expect not simulation.is_busy()
}

test "a draining machine loses one copy at each step, until it's empty" {
  var cluster = cluster_in([:a, :a])
  for name in ["web-1", "web-2"] { put(edit cluster, name, 2, 2, host: 0) }
  cluster.drain(0)
  var simulation = Simulation { cluster }
  expect events_after(edit simulation, 1) == [:placed(Move { name: "web-1", from: 0, to: 1 })]
  expect events_after(edit simulation, 1).last() == :emptied(0)
}

test "a retiring machine leaves when its last copy is killed, and the copy doesn't restart there" {
  var cluster = cluster_in([:a, :a])
  put(edit cluster, "cache", 1, 32, host: 0)
  put(edit cluster, "web", 1, 1, host: 1)
  cluster.retire(0)
  var simulation = Simulation { cluster, leaking: Set.of(["cache"]) }
  expect events_after(edit simulation, 3) == [:crashed("cache", 0, 32), :retired(0)]
  expect hosts(simulation.cluster) == [none, 1] and simulation.cluster.owned_hosts() == [1]
}

test "a leak takes the free memory, evicts lesser work, and is then killed" {
  var cluster = cluster_in([:a])
  put(edit cluster, "cache", 1, 10, host: 0)
  put(edit cluster, "web", 1, 17, host: 0)
  put(edit cluster, "job", 1, 2, host: 0, priority: :batch)
  var simulation = Simulation { cluster }
  simulation.leaking.add("cache")
  expect events_after(edit simulation, 3) == []
  expect events_after(edit simulation, 2) == [:evicted("job", 0, "cache")]
  expect events_after(edit simulation, 1)[1] == :crashed("cache", 0, 15)
  expect hosts(simulation.cluster) == [0, 0, 0]
  expect simulation.cluster.reserved(0).memory == 29
}

test "a leak in a copy that's stuck doesn't keep the clock running" {
  var cluster = cluster_in([:a])
  put(edit cluster, "huge", 9, 9)
  expect not Simulation { cluster, leaking: Set.of(["huge"]) }.is_busy()
}

test "two leaks on one machine don't both get its last GiB" {
  var cluster = cluster_in([:a])
  put(edit cluster, "cache", 1, 16, host: 0)
  put(edit cluster, "ledger", 1, 15, host: 0, priority: :urgent)
  var simulation = Simulation { cluster, leaking: Set.of(["cache", "ledger"]) }
  expect events_after(edit simulation, 1)
    == [:evicted("cache", 0, "ledger"), :placed(Move { name: "cache", from: none, to: 0 })]
  expect events_after(edit simulation, 1)[2..] == [:crashed("cache", 0, 16)]
  expect hosts(simulation.cluster) == [none, 0] and simulation.cluster.reserved(0).memory == 17
}

test "left alone, a cluster settles, and nothing waits that has a machine to go to" {
  for seed in 0..300 {
    var simulation = Simulation { cluster: crowded_cluster(seed) }
    for _ in 0..40 { simulation.step() }
    cluster = simulation.cluster
    expect not simulation.is_busy()
    for replica in scheduler.queue(cluster) {
      expect not cluster.hosts().any(host => cluster.accepts(replica, host))
    }
  }
}

test "placing all at once does just what steps would do one at a time" {
  var most_steps = 0
  for seed in 0..3000 {
    var at_once = Simulation { cluster: crowded_cluster(seed) }
    for workload in fleet.workloads(at_once.cluster) {
      fleet.add_copy(edit at_once.cluster, workload)
    }

    if seed % 3 == 0 { at_once.cluster.drain(seed % 4) }
    var stepped = copy at_once, steps = 0
    at_once.place_all()
    while stepped.is_busy() {
      stepped.step()
      steps += 1
    }

    expect (seed, at_once) == (seed, stepped)
    most_steps = max(most_steps, steps)
  }

  expect most_steps >= 8
}

test "a copy that's killed and restarted at every step doesn't hold up the others" {
  var cluster = cluster_in([:a, :a, :a])
  put(edit cluster, "cache", 1, 32, host: 0)
  put(edit cluster, "leaving", 1, 1, host: 2)
  put(edit cluster, "waiting", 1, 1)
  cluster.drain(2)
  var simulation = Simulation { cluster, leaking: Set.of(["cache"]) }
  for _ in 0..10 { simulation.step() }
  expect hosts(simulation.cluster) == [0, 1, 1]
}

test "whatever is leaking, no copy goes on waiting while a machine would take it" {
  for seed in 0..300 {
    var rng = random.new(seed), simulation = Simulation { cluster: crowded_cluster(seed) }
    for name in simulation.cluster.replicas.keys() {
      if rng.chance(0.4) { simulation.leaking.add(name) }
    }

    var steps_passed_over = Map<Text, Int>()
    for _ in 0..100 {
      simulation.step()
      cluster = simulation.cluster
      for name, replica in cluster.replicas {
        is_passed_over = scheduler.needs_machine(cluster, replica)
          and cluster.hosts().any(host => cluster.accepts(replica, host))
        edit steps = steps_passed_over.get_or_insert(name, 0)
        steps = if is_passed_over { steps + 1 } else { 0 }
        expect steps <= cluster.replicas.size
      }
    }
  }
}
