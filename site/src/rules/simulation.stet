// The cluster over time: what happens by itself at each step, and a log of it.
import ./cluster { Cluster }
import ./commands { Command }
import ./model { Move, Replica, Resources }
import ./scheduler { Placement }

const max_log_size = 200

pub type Event =
  | commanded(Command)
  | placed(Move)
  | evicted(name: Text, host: Int, evictor: Text)
  | crashed(name: Text, host: Int, gib: Int)
  | emptied(host: Int)
  | plan_dropped

pub data Entry { key number: Int, event: Event }

pub data Simulation {
  cluster: Cluster,
  leaking: Set<Text> = Set(),
  // The plan that's being carried out, if any, and how many of its moves have been made.
  plan: List<Move> = [],
  moves_made: Size = 0,
  log: List<Entry> = [],
}

pub fn Simulation.last_entry_number(self) -> Int { @log.last()?.number else 0 }

pub fn Simulation.record(edit self, event: Event) {
  @log.push(Entry { number: @last_entry_number() + 1, event })
  if @log.size > max_log_size { @log.remove(0) }
}

// Whether a step would change anything.
pub fn Simulation.is_busy(self) -> Bool {
  not @plan.is_empty()
    or @next_placement() is not none
    or @cluster.replicas.any((name, replica) => replica.is_running() and @leaking.has(name))
}

// A plan has the cluster to itself, or the scheduler or a leak would take the room that it makes.
pub fn Simulation.step(edit self) {
  if not @plan.is_empty() { return @follow_plan() }

  @spread_leaks()
  if @next_placement() is some((name, placement)) {
    @place(name, placement) catch _ { panic("the scheduler chose a machine that refuses") }
  }
}

fn Simulation.follow_plan(edit self) {
  move = copy @plan[@moves_made]
  @place(move.name, Placement { host: move.to }) catch _ { panic("the plan is out of date") }
  @moves_made += 1
  if @moves_made == @plan.size { @end_plan() }
}

pub fn Simulation.end_plan(edit self) {
  @plan.clear()
  @moves_made = 0
}

// A copy that's stuck doesn't hold up those behind it.
fn Simulation.next_placement(self) -> (Text, Placement)? {
  for replica in scheduler.queue(@cluster) {
    if scheduler.choose(@cluster, replica) is some(placement) { return (replica.name, placement) }
  }

  none
}

pub fn Simulation.place(edit self, name: Str, placement: Placement) {
  from = @cluster.replicas[name].host
  @cluster.preempt(name, placement.host, placement.victims)
  for victim in placement.victims { @record(:evicted(victim, placement.host, name)) }
  @record(:placed(Move { name, from, to: placement.host }))
  if from is some(host) and @cluster.draining.has(host) and @cluster.residents(host).is_empty() {
    @record(:emptied(host))
  }
}

fn Simulation.spread_leaks(edit self) {
  for name in copy @leaking { @leak(copy @cluster.replicas[name]) }
}

// A leak has to reserve each GiB before it uses it. When it can't, the copy is killed.
fn Simulation.leak(edit self, replica: Replica) {
  host = replica.host else return
  one_gib = Resources { cpu: 0, memory: 1 }
  if scheduler.victims_for(@cluster, replica, host, one_gib) is some(victims) {
    @cluster.grow(replica.name, host, victims) catch _ { panic("the victims didn't make room") }
    for victim in victims { @record(:evicted(victim, host, replica.name)) }
  } else {
    @cluster.kill(replica.name) catch _ { panic("the leak could have gone on") }
    @record(:crashed(replica.name, host, replica.needs().memory))
  }
}
