// The cluster over time: what happens by itself at each step, and a log of it.
import ./cluster { Cluster, can_go, cpu_on, has_same_copies, is_allowed, memory_on }
import ./commands { Command }
import ./model { Move, Priority, Replica, Resources }
import ./plans { is_settled }
import ./scheduler { Placement, can_go_by_evicting, cpu_kept, is_just_enough, memory_kept }

part proofs/simulation

const max_log_size = 200

pub type Event =
  | commanded(Command)
  | placed(Move)
  | evicted(name: Text, host: Int, evictor: Text)
  | crashed(name: Text, host: Int, gib: Int)
  | emptied(host: Int)
  | retired(host: Int)
  | plan_dropped

pub data Entry { key number: Int, event: Event }

// A plan's moves, or an accepted quote's, and how many of them have been made.
pub data Series { kind: SeriesKind, moves: List<Move>, made: Size = 0 } where made < moves.size
pub type SeriesKind = plan | quote

// The copy that the last move places. A plan is making room for that one.
pub fn Series.goal(self) -> Text { @moves[@moves.size - 1].name }

pub data Simulation {
  cluster: Cluster,
  leaking: Set<Text> = Set(),
  under_way: Series? = none,
  log: List<Entry> = [],
}

// The names of the copies that would be evicted, and of those that would be running in the end.
pub data Outcome { evicted: Set<Text>, running: Set<Text> }

pub fn Simulation.last_entry_number(self) -> Int { @log.last()?.number else 0 }

pub fn Simulation.record(edit self, event: Event) {
  @log.push(Entry { number: @last_entry_number() + 1, event })
  if @log.size > max_log_size { @log.remove(0) }
}

// Logs those of these machines that have now left.
pub fn Simulation.record_departures(edit self, hosts: [Int]) {
  claim identical(self, Simulation { ..old self, log: @log })

  for host in hosts {
    if @cluster.has_left(host) { @record(:retired(host)) }
  }
}

// Whether a step would change anything.
pub fn Simulation.is_busy(self) -> Bool {
  // The page's clock only runs while this is true.
  claim if @under_way is not none or can_place_one(@cluster) { result }

  var given_up = Set<Text>()
  @under_way is not none
    or @next_placement(edit given_up) is not none
    or @cluster.replicas.any((name, replica) => replica.is_running() and @leaking.has(name))
}

// A series of moves has the cluster to itself, or the scheduler or a leak would take its room.
pub fn Simulation.step(edit self) {
  // Time alone never adds or deletes a copy, starts a leak, or opens or closes a machine.
  claim has_same_copies(old @cluster.replicas, @cluster.replicas)
  claim has_same_troubles(old self, self)

  // On any machine, a copy only stops if it leaks, or if a more important one leaks or arrives
  // there.
  claim every name, was in old @cluster.replicas {
    if was.host is not none and @cluster.replicas.get(name)?.host is none {
      is_exposed_to_leak(old self, was) or is_displaced(old @cluster, @cluster, was)
    }
  }

  // Emptying or retiring a machine never stops a copy. Only a leak there can.
  claim every name, was in old @cluster.replicas {
    if is_leaving(old @cluster, was) and @cluster.replicas.get(name)?.host is none {
      is_exposed_to_leak(old self, was)
    }
  }

  // A copy only leaves an open machine if it leaks, or if a more important one leaks or arrives
  // there.
  claim every name, was in old @cluster.replicas {
    if (old @under_way) is none
        and is_settled(old @cluster, was)
        and @cluster.replicas.get(name)?.host != was.host {
      is_exposed_to_leak(old self, was) or is_displaced(old @cluster, @cluster, was)
    }
  }

  // These are about each kill and eviction, even of a copy that starts again in the same step.
  claim before Cluster.kill(_, name) { (old @leaking).has(name) }
  claim before Cluster.grow(cluster, name, host, victims) {
    (old @leaking).has(name)
      and cluster.replicas.get(name) is some(leaker)
      and is_just_enough(cluster, leaker, host, Resources { cpu: 0, memory: 1 }, victims)
  }

  claim before Cluster.preempt(cluster, name, host, victims) {
    victims.is_empty()
      or (cluster.replicas.get(name) is some(evictor)
        and evictor.host is none
        and not has_room_somewhere(cluster, evictor)
        and is_just_enough(cluster, evictor, host, evictor.needs(), victims))
  }

  // With no series and no leak, a step places a copy if any that waits could start, even by
  // evicting.
  claim if (old @under_way) is none and (old @leaking).is_empty() and can_place_one(old @cluster) {
    any name, was in old @cluster.replicas {
      scheduler.needs_machine(old @cluster, was)
        and @cluster.replicas.get(name)?.host is some(host)
        and was.host != host
    }
  }

  // Whatever is leaking, the queue moves. Either a step leaves no copy that could be placed, or it
  // houses one and disturbs only lesser work, which can't go on for ever.
  claim if (old @under_way) is none and can_place_one(@cluster) {
    has_advanced(old @cluster, @cluster)
  }

  // While a series is under way, a step makes its next move, and touches no other copy.
  claim if (old @under_way) is some(series) {
    move = series.moves[series.made]
    every name, was in old @cluster.replicas {
      @cluster.replicas.get(name)
        == if name == move.name { Replica { ..was, host: move.to } } else { was }
    }
  }

  // The series then goes on to the move after that, and only ends after its last.
  claim if (old @under_way) is some(was) {
    match @under_way {
      some(now) => now.kind == was.kind and now.moves == was.moves and now.made == was.made + 1
      none => was.made + 1 == was.moves.size
    }
  }

  if @under_way is some(series) { return @make_next_move(copy series) }

  earlier = copy @cluster.replicas
  @spread_leaks()

  // A step usually places one copy, so that it can be watched. But leaks can stop copies as fast as
  // that, and restarting those would take every turn.
  has_stopped_one = earlier.any((name, was) => @cluster.replicas[name].host != was.host)
  spec leaked = self
  if has_stopped_one {
    @place_all()
    proof explains_departures(old self, leaked, self)
  } else {
    prove every name: Text { @cluster.replicas.get(name)?.host == earlier.get(name)?.host }
    var given_up = Set<Text>()
    @place_next(edit given_up)
  }
}

// What the scheduler would do with a cluster if it were left alone. Leaks are left as they are.
pub fn play_out(cluster: Cluster) -> Outcome {
  var trial = Simulation { cluster }
  evicted = trial.place_all()
  running = trial.cluster.replicas.values().filter(replica => replica.is_running())
  Outcome { evicted, running: Set.of(running.map(replica => replica.name)) }
}

// Returns the copies that were evicted, even those that have started again.
fn Simulation.place_all(edit self) -> ignorable Set<Text> {
  claim not can_place_one(@cluster)
  claim has_only_placed(old self, self)
  claim keeps_leavers_running(old @cluster, @cluster)

  var evicted = Set<Text>(), given_up = Set<Text>()
  while @place_next(edit given_up) is some(placement) {
    invariant has_only_placed(old self, self)
    invariant keeps_leavers_running(old @cluster, @cluster)
    invariant are_hopeless(@cluster, given_up)

    for victim in placement.victims { evicted.add(victim) }
  }

  evicted
}

// Returns none if no copy can be placed.
fn Simulation.place_next(edit self, edit given_up: Set<Text>) -> ignorable Placement? {
  proved require are_hopeless(@cluster, given_up)
  claim are_hopeless(@cluster, given_up)
  claim has_same_troubles(old self, self)
  claim has_same_copies(old @cluster.replicas, @cluster.replicas)
  claim if result is not none { has_advanced(old @cluster, @cluster) }
  claim if result is none { identical(self, old self) and not can_place_one(@cluster) }
  claim spares_the_safe(old @cluster, @cluster)

  (name, placement) = try @next_placement(edit given_up)
  @place(name, placement) catch _ { panic("the scheduler chose a machine that refuses") }
  proof placing_spares_the_safe(old @cluster, @cluster, name, placement.host)
  proof placing_gives_no_hope(old @cluster, @cluster, name, placement.host, given_up)
  placement
}

fn Simulation.make_next_move(edit self, series: Series) {
  move = series.moves[series.made]
  @place(move.name, Placement { host: move.to }) catch _ { panic("the moves are out of date") }
  made = series.made + 1
  @under_way = if made < series.moves.size { Series { ..series, made } } else { none }
}

// A copy that's stuck doesn't hold up those behind it. If it's waiting, no later placement can help
// it or its waiting siblings, so their workload is added to `given_up`, and they aren't tried
// again.
fn Simulation.next_placement(self, edit given_up: Set<Text>) -> (Text, Placement)? {
  proved require are_hopeless(@cluster, given_up)
  claim are_hopeless(@cluster, given_up)
  claim if result is none { not can_place_one(@cluster) }
  claim if result is some((name, placement)) {
    @cluster.replicas.get(name) is some(replica)
      and scheduler.needs_machine(@cluster, replica)
      and replica.host != placement.host
      and (placement.victims.is_empty()
        or (replica.host is none and not has_room_somewhere(@cluster, replica)))
      and is_just_enough(@cluster, replica, placement.host, replica.needs(), placement.victims)
  }

  claim if result is some((name, placement)) {
    @cluster.replicas.get(name) is some(replica) and has_its_turn(@cluster, replica, placement.host)
  }

  queue = scheduler.queue(@cluster)
  for at, replica in queue {
    invariant every earlier in 0..at { not can_be_placed(@cluster, queue[earlier]) }
    invariant are_hopeless(@cluster, given_up)

    is_waiting = not replica.is_running()
    if is_waiting and given_up.has(replica.workload.name) { continue }
    if scheduler.choose(@cluster, replica) is some(placement) { return (replica.name, placement) }
    if is_waiting { given_up.add(replica.workload.name) }
  }

  none
}

fn Simulation.place(edit self, name: Str, placement: Placement) {
  from = @cluster.replicas[name].host
  @cluster.preempt(name, placement.host, placement.victims)
  for victim in placement.victims { @record(:evicted(victim, placement.host, name)) }
  @record(:placed(Move { name, from, to: placement.host }))
  if from is some(host) and @cluster.draining.has(host) and @cluster.residents(host).is_empty() {
    @record(if @cluster.retiring.has(host) { :retired(host) } else { :emptied(host) })
  }
}

fn Simulation.spread_leaks(edit self) {
  claim has_only_leaked(old self, self)
  claim if (old @leaking).is_empty() { identical(self, old self) }

  for name in copy @leaking {
    invariant has_only_leaked(old self, self)

    @leak(copy @cluster.replicas[name])
  }
}

// A leak has to reserve each GiB before it uses it. When it can't, the copy is killed.
fn Simulation.leak(edit self, replica: Replica) {
  proved require @cluster.replicas.get(replica.name) == replica
  claim has_same_troubles(old self, self)
    and has_same_copies(old @cluster.replicas, @cluster.replicas)
  claim every name, was in old @cluster.replicas {
    now = @cluster.replicas.get(name)?.host
    now == was.host
      or (now is none
        and was.host == replica.host
        and (name == replica.name or replica.outranks(was)))
  }

  host = replica.host else return
  one_gib = Resources { cpu: 0, memory: 1 }
  if scheduler.victims_for(@cluster, replica, host, one_gib) is some(victims) {
    @cluster.grow(replica.name, host, victims) catch _ { panic("the victims didn't make room") }
    for victim in victims { @record(:evicted(victim, host, replica.name)) }
  } else {
    @cluster.kill(replica.name) catch _ { panic("the leak could have gone on") }
    @record(:crashed(replica.name, host, replica.needs().memory))
    @record_departures([host])
  }
}

// Whether a copy that waits could start, or one that has to leave its machine could.
spec fn can_place_one(cluster: Cluster) -> Bool {
  any _, replica in cluster.replicas {
    any host in 0..cluster.machines.size {
      can_go_by_evicting(cluster, replica, host)
        or (not is_settled(cluster, replica) and can_go(cluster, replica, host))
    }
  }
}

// Whether a copy runs on a machine that's being emptied or retired.
spec fn is_leaving(cluster: Cluster, replica: Replica) -> Bool {
  replica.host is some(host) and (cluster.draining.has(host) or cluster.retiring.has(host))
}

spec fn has_room_somewhere(cluster: Cluster, replica: Replica) -> Bool {
  any host in 0..cluster.machines.size { can_go(cluster, replica, host) }
}

// Whether one copy has got the machine that it needed, and only lesser work there was disturbed.
spec fn has_advanced(before: Cluster, after: Cluster) -> Bool {
  any name, was in before.replicas {
    not is_settled(before, was)
      and after.replicas.get(name) is some(now)
      and is_settled(after, now)
      and every other_name, other in before.replicas {
        other_name == name
          or after.replicas.get(other_name)?.host == other.host
          or (other.host == now.host and was.outranks(other))
      }
  }
}

spec fn has_same_troubles(before: Simulation, after: Simulation) -> Bool {
  identical(after.leaking, before.leaking)
    and identical(after.cluster.machines, before.cluster.machines)
    and identical(after.cluster.failed_zones, before.cluster.failed_zones)
    and identical(after.cluster.draining, before.cluster.draining)
    and identical(after.cluster.retiring, before.cluster.retiring)
}

spec fn is_exposed_to_leak(simulation: Simulation, replica: Replica) -> Bool {
  simulation.leaking.has(replica.name) or any name, other in simulation.cluster.replicas {
    simulation.leaking.has(name) and other.host == replica.host and other.outranks(replica)
  }
}

spec fn has_only_leaked(before: Simulation, after: Simulation) -> Bool {
  has_same_troubles(before, after)
    and has_same_copies(before.cluster.replicas, after.cluster.replicas)
    and every name, was in before.cluster.replicas {
      now = after.cluster.replicas.get(name)?.host
      now == was.host or (now is none and is_exposed_to_leak(before, was))
    }
}

spec fn has_only_placed(before: Simulation, after: Simulation) -> Bool {
  has_same_troubles(before, after)
    and has_same_copies(before.cluster.replicas, after.cluster.replicas)
    and every name, was in before.cluster.replicas {
      not is_settled(before.cluster, was)
        or after.cluster.replicas.get(name)?.host == was.host
        or is_displaced(before.cluster, after.cluster, was)
    }
}

spec fn is_displaced(before: Cluster, after: Cluster, replica: Replica) -> Bool {
  any name, winner in after.replicas {
    winner.host == replica.host
      and winner.outranks(replica)
      and before.replicas.get(name)?.host != replica.host
  }
}

proof fn explains_departures(before: Simulation, leaked: Simulation, after: Simulation) {
  require has_only_leaked(before, leaked) and has_only_placed(leaked, after)
  claim every name, was in before.cluster.replicas {
    if is_settled(before.cluster, was) and after.cluster.replicas.get(name)?.host != was.host {
      is_exposed_to_leak(before, was) or is_displaced(before.cluster, after.cluster, was)
    }
  }

  // If no leak could stop a copy, none could stop a more important one on its machine.
  prove every _, was in before.cluster.replicas {
    every name, winner in before.cluster.replicas {
      if winner.host == was.host and winner.outranks(was) and not is_exposed_to_leak(before, was) {
        leaked.cluster.replicas.get(name)?.host == was.host
      }
    }
  }

  prove every name, was in before.cluster.replicas {
    if is_settled(before.cluster, was) and not is_exposed_to_leak(before, was) {
      after.cluster.replicas.get(name)?.host == was.host
        or is_displaced(leaked.cluster, after.cluster, was)
    }
  }
}
