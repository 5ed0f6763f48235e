// Deals the everyday copies out afresh, and adds one that takes a few moves to fit in.
import random { Rng }
import ./cluster { Cluster }
import ./fleet
import ./model { Workload }
import ./scheduler { bulk }
import ./search
import ./simulation { Event, Simulation }

// How many moves the planner needs for a puzzle.
pub const par = 3

const guest = "guest-1"

pub fn deal(source: Cluster, seed: Int) -> Cluster {
  var rng = random.new(seed)
  loop {
    if with_guest(scatter(source, edit rng)) is some(puzzle) { return puzzle }
  }
}

// Tries larger and larger guests. They have the lowest priority, so they can't get in by evicting.
fn with_guest(cluster: Cluster) -> Cluster? {
  for cpu in 5..=12 {
    var trial = copy cluster
    trial.add(guest, Workload { name: "guest", cpu, memory: cpu * 4 - 2, priority: :batch })

    moves = try search.find_moves(trial, guest, par)
    if moves.size == par + 1 { return trial }
  }

  none
}

// Each copy goes to the less crowded of two machines, since an almost empty one would be too easy.
fn scatter(source: Cluster, edit rng: Rng) -> Cluster {
  var cluster = fleet.empty_cluster()
  for _, original in source.replicas {
    name = fleet.add_copy(edit cluster, original.workload)
    willing = cluster.hosts().filter(host => cluster.accepts(cluster.replicas[name], host))
    drawn = rng.sample(willing, min(2, willing.size))
    match drawn.max_by(host => bulk(cluster.free(host))) {
      some(host) => cluster.place(name, host) catch _ { panic("the machine was willing") }
      none => cluster.remove(name)
    }
  }

  cluster
}

// How many moves the person made before the guest started, if it has just started and moves by
// hand are all that it took. A game that has outrun the log has no score.
pub fn score(simulation: Simulation) -> Int? {
  last = try simulation.log.last()
  earlier = simulation.log[..simulation.log.size - 1]
  is_solved = last.number == simulation.log.size
    and places_guest(last.event)
    and earlier.all(
      entry => entry.event is :commanded(:move(_, _)) and not places_guest(entry.event)
    )
  if is_solved { earlier.size } else { none }
}

fn places_guest(event: Event) -> Bool {
  match event {
    :placed(move) => move.name == guest
    :commanded(:move(name, _)) => name == guest
    else => false
  }
}
