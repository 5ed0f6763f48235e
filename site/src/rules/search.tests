// The search at the page's size, against a plain model that shares none of its code.
import random
import ./fleet
import ./model { Replica, Workload }
import ./plans
import ./stories

// The page's twelve machines, with 40 copies or so spread over them, and a large guest waiting.
fn busy_fleet(seed: Int) -> Cluster {
  var rng = random.new(seed), cluster = fleet.empty_cluster()
  for _ in 0..36 + rng.below(12) {
    name = fleet.add_copy(edit cluster, fleet.catalog[rng.below(fleet.catalog.size)])
    willing = cluster.hosts().filter(host => cluster.accepts(cluster.replicas[name], host))
    drawn = rng.sample(willing, min(3, willing.size))
    if drawn.max_by(host => bulk(cluster.free(host))) is some(host) { cluster.place(name, host) }
  }

  if rng.chance(0.3) { cluster.drain(rng.below(12)) }
  cluster.add("guest-1", Workload {
    name: "guest",
    cpu: 5 + rng.below(8),
    memory: 20 + rng.below(29),
  })

  cluster
}

const too_many = 99

// The cluster only supplies the machines. Moves are made in `residents`, which has a list for each.
type Model { cluster: Cluster, guest: Resources, residents: List<List<Replica>> }

fn Model.new(cluster: Cluster) -> Model {
  residents = cluster.hosts().map(host => cluster.residents(host))
  Model { cluster, guest: cluster.replicas["guest-1"].needs(), residents }
}

// At least this many copies have to leave a machine before the guest fits on it.
fn Model.departures(self, host: Int) -> Int {
  (machine, here) = (@cluster.machines[host], @residents[host])
  if @cluster.draining.has(host) { return too_many }
  max(
    fewest_to_drop(here.map(one => one.workload.cpu), machine.cpu - @guest.cpu),
    fewest_to_drop(here.map(one => one.workload.memory), machine.memory - @guest.memory),
  )
}

fn fewest_to_drop(take sizes: List<Int>, room: Int) -> Int {
  sizes.sort()
  for dropped in 0..=sizes.size {
    if sizes[..sizes.size - dropped].sum() <= room { return dropped }
  }

  too_many
}

fn Model.takes(self, workload: Workload, host: Int) -> Bool {
  machine = @cluster.machines[host]
  if @cluster.draining.has(host)
      or @residents[host].sum(one => one.workload.cpu) + workload.cpu > machine.cpu
      or @residents[host].sum(one => one.workload.memory) + workload.memory > machine.memory {
    return false
  }

  not workload.stays_apart
    or @cluster.hosts().all(
      other => @cluster.machines[other].zone != machine.zone
        or @residents[other].all(one => one.workload.name != workload.name)
    )
}

// Tries every move of every copy, and only gives up early where too few moves are left.
fn Model.can_make_room(edit self, moves: Int) -> Bool {
  hosts = @cluster.hosts()
  least = hosts.map(host => @departures(host)).min() else too_many
  if least == 0 { return true }
  if least > moves { return false }

  for from in hosts {
    // With no move to spare, this one has to be from a machine that could still be cleared.
    if least == moves and @departures(from) > least { continue }
    for position in 0..@residents[from].size {
      replica = @residents[from].remove(position)
      var is_solved = false
      for to in hosts {
        if is_solved or to == from or not @takes(replica.workload, to) { continue }
        @residents[to].push(replica)
        is_solved = @can_make_room(moves - 1)
        @residents[to].pop()
      }

      @residents[from].insert(position, replica)
      if is_solved { return true }
    }
  }

  false
}

fn fewest_moves(cluster: Cluster) -> Int? {
  var model = Model(cluster)
  for moves in 0..=4 {
    if model.can_make_room(moves) { return moves }
  }

  none
}

test "on twelve machines, it finds a shortest plan of up to three moves, and most of four" {
  set_time_limit(2m)
  var needed = [0; 5], found = [0; 5]
  for seed in 0..300 {
    cluster = busy_fleet(seed)
    fewest = fewest_moves(cluster)
    proposed = plans.propose(cluster, "guest-1").map(moves => moves.size - 1)

    // Only the search for a fourth move may run out of effort.
    if fewest != 4 or proposed is not none { expect (seed, proposed) == (seed, fewest) }
    if fewest is some(moves) { needed[moves] += 1 }
    if proposed is some(moves) { found[moves] += 1 }
  }

  expect needed == [3, 58, 131, 75, 23]
  expect found[4] >= 16
}

test "no puzzle can be solved under par" {
  for seed in 0..40 {
    expect (seed, fewest_moves(stories.begin(:puzzle, seed).cluster)) == (seed, 3)
  }
}
