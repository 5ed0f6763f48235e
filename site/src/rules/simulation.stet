// The cluster over time: what happens by itself at each step.
import ./cluster { Cluster, can_go, cpu_on, has_same_copies, is_allowed, memory_on }
import ./commands { Command }
import ./model { Move, Priority, Replica, Resources }
import ./plans { is_settled }
import ./scheduler { Placement, can_go_by_evicting, cpu_kept, is_just_enough, memory_kept }

part simulation/leaks, simulation/log, simulation/placing, simulation/specs
part proofs/departures, proofs/placing

// A plan's moves, or an accepted quote's, and how many of them have been made.
pub data Series { kind: SeriesKind, moves: List<Move>, made: Size = 0 } where made < moves.size
pub type SeriesKind = plan | quote

// The copy that the last move places. A plan is making room for that one.
pub fn Series.goal(self) -> Text { @moves[@moves.size - 1].name }

pub data Simulation {
  cluster: Cluster,
  leaking: Set<Text> = Set(),
  under_way: Series? = none,
  log: List<Entry> = [],
}

// Whether a step would change anything.
pub fn Simulation.is_busy(self) -> Bool {
  // The page's clock only runs while this is true.
  claim if @under_way is not none or queue_can_advance(@cluster) { result }

  @under_way is not none
    or next_placement(@cluster) is not none
    or @cluster.replicas.any((name, replica) => replica.is_running() and @leaking.has(name))
}

// A series of moves has the cluster to itself, or the scheduler or a leak would take its room.
pub fn Simulation.step(edit self) {
  // Time alone never adds or deletes a copy, starts a leak, or opens or closes a machine.
  claim has_same_copies(old @cluster.replicas, @cluster.replicas)
  claim has_same_troubles(old self, self)

  // On any machine, a copy only stops if it leaks, or if a more important one leaks or arrives
  // there.
  claim every name, was in old @cluster.replicas {
    if was.host is not none and @cluster.replicas.get(name)?.host is none {
      is_exposed_to_leak(old self, was) or is_displaced(old @cluster, @cluster, was)
    }
  }

  // Emptying or retiring a machine never stops a copy. Only a leak there can.
  claim every name, was in old @cluster.replicas {
    if is_leaving(old @cluster, was) and @cluster.replicas.get(name)?.host is none {
      is_exposed_to_leak(old self, was)
    }
  }

  // A copy only leaves an open machine if it leaks, or if a more important one leaks or arrives
  // there.
  claim every name, was in old @cluster.replicas {
    if (old @under_way) is none
        and is_settled(old @cluster, was)
        and @cluster.replicas.get(name)?.host != was.host {
      is_exposed_to_leak(old self, was) or is_displaced(old @cluster, @cluster, was)
    }
  }

  // These are about each kill and eviction, even of a copy that starts again in the same step.
  claim before Cluster.kill(_, name) { (old @leaking).has(name) }
  claim before Cluster.grow(cluster, name, host, victims) {
    (old @leaking).has(name)
      and cluster.replicas.get(name) is some(leaker)
      and is_just_enough(cluster, leaker, host, Resources { cpu: 0, memory: 1 }, victims)
  }

  claim before Cluster.preempt(cluster, name, host, victims) {
    victims.is_empty()
      or (cluster.replicas.get(name) is some(evictor)
        and evictor.host is none
        and not has_room_somewhere(cluster, evictor)
        and is_just_enough(cluster, evictor, host, evictor.needs(), victims))
  }

  // With no series and no leak, a step places a copy if any that waits could start, even by
  // evicting.
  claim if (old @under_way) is none
      and (old @leaking).is_empty()
      and queue_can_advance(old @cluster) {
    any name, was in old @cluster.replicas {
      scheduler.needs_machine(old @cluster, was)
        and @cluster.replicas.get(name)?.host is some(host)
        and was.host != host
    }
  }

  // Whatever is leaking, the queue moves. Either a step leaves no copy that could be placed, or it
  // houses one and disturbs only lesser work, which can't go on for ever.
  claim if (old @under_way) is none and queue_can_advance(@cluster) {
    has_advanced(old @cluster, @cluster)
  }

  // While a series is under way, a step makes its next move, and touches no other copy.
  claim if (old @under_way) is some(series) {
    move = series.moves[series.made]
    every name, was in old @cluster.replicas {
      @cluster.replicas.get(name)
        == if name == move.name { Replica { ..was, host: move.to } } else { was }
    }
  }

  // The series then goes on to the move after that, and only ends after its last.
  claim if (old @under_way) is some(was) {
    match @under_way {
      some(now) => now.kind == was.kind and now.moves == was.moves and now.made == was.made + 1
      none => was.made + 1 == was.moves.size
    }
  }

  if @under_way is some(series) { return @make_next_move(copy series) }

  earlier = copy @cluster.replicas
  @spread_leaks()

  // A step usually places one copy, so that it can be watched. But leaks can stop copies as fast as
  // that, and restarting those would take every turn.
  has_stopped_one = earlier.any((name, was) => @cluster.replicas[name].host != was.host)
  spec leaked = self
  if has_stopped_one {
    @place_all()
    proof explains_departures(old self, leaked, self)
  } else {
    prove every name: Text { @cluster.replicas.get(name)?.host == earlier.get(name)?.host }
    @place_next()
  }
}

fn Simulation.make_next_move(edit self, series: Series) {
  move = series.moves[series.made]
  @place(move.name, Placement { host: move.to }) catch _ { panic("the moves are out of date") }
  made = series.made + 1
  @under_way = if made < series.moves.size { Series { ..series, made } } else { none }
}
