// What the page knows. The views read it, and change it only through the functions here.
import extra/undo
import ./rules/cluster { Cluster }
import ./rules/commands { Command }
import ./rules/diagnosis
import ./rules/fleet
import ./rules/model { Move, Quote, Replica, Resizing }
import ./rules/offers { Offer }
import ./rules/plans
import ./rules/quotes
import ./rules/scheduler
import ./rules/simulation { Simulation }
import ./rules/stories { Story }

const step_time = 700ms

// The page shows the cluster as it is, after some of the proposed moves, or with the quote.
pub type Preview = off | moves(count: Int) | quote

// What Undo can bring back.
type Snapshot {
  story: Story,
  simulation: Simulation,
  is_untouched: Bool,
  is_paused: Bool,
  is_plan_hidden: Bool,
}

pub var story = Story.third_idle
pub var simulation = stories.begin(:third_idle)
pub var is_paused = false
pub var is_plan_hidden = false
var is_clock_held = false
var history = undo.History<Snapshot>.new(max_steps: 100)

// Whether the person has yet to give a command in this scenario.
pub var is_untouched = true

// The name of the copy that the person has picked out.
var selected_name: Text? = none

pub var previewed = Preview.off
pub live is_previewing = @previewed != :off

// The cluster that was drawn before the latest change, so that copies can fly from where they were.
pub var last_drawn = fleet.empty_cluster()

// The cluster that's drawn.
pub live cluster: Cluster = match @previewed {
  :off => @simulation.cluster
  :moves(count) => after_moves(count)
  :quote => @quoted_cluster else panic("there's no quote to preview")
}

pub live is_busy = @simulation.is_busy()
pub live can_undo = @history.can_undo()
pub live queue = scheduler.queue(@simulation.cluster)
pub live stuck = scheduler.stuck(@simulation.cluster)

// A puzzle has to be solved by moves, so its machines and its workloads' sizes can't be changed.
pub live is_puzzle = @story == :puzzle

live is_selected_waiting = @queue.any(replica => replica.name == @selected_name)

// The copy that the page explains. Unless one was picked, it's the one most in need of a machine.
live subject_name: Text? = @selected_name
  else @simulation.under_way?.goal()
  else @stuck.first()?.name
  else @queue.first()?.name

pub live subject: Replica? = @subject_name.map(name => @cluster.replicas[name])
pub live selected: Replica? = if @selected_name is none { none } else { @subject }

// The subject, if it's stuck in a way that moves might mend.
pub live plannable: Replica? = @stuck.first_where(
  replica => replica.name == @subject_name
    and diagnosis.obstacle(@simulation.cluster, replica) == :scattered
)

// The plan that's on offer, which is empty if there's none.
pub live proposal: List<Move> = match @plannable {
  some(replica) if @simulation.under_way is none =>
    plans.propose(@simulation.cluster, replica.name) else []
  else => []
}

fn after_moves(count: Int) -> Cluster {
  plans.rehearse(@simulation.cluster, @proposal[..count])
    else panic("a proposal has already been rehearsed")
}

pub live plan_offer: Offer? = @proposal.last().map(
  own_move => Offer(:make_room(own_move.name), @simulation.cluster, after_moves(@proposal.size))
)

pub live is_quoting = not @stuck.is_empty() and @simulation.under_way is none and not @is_puzzle

pub live quote: Quote? = if @is_quoting { quotes.offer(@simulation.cluster, @stuck) } else { none }

pub live quoted_cluster: Cluster? = if @quote is some(offered) {
  quotes.preview(@simulation.cluster, offered)
} else {
  none
}

pub live quote_offer: Offer? = match (@quote, @quoted_cluster) {
  (some(quote), some(after)) => Offer(:accept(quote), @simulation.cluster, after)
  else => none
}

task keep_time {
  run while @is_busy and not @is_paused and not @is_clock_held and not @is_previewing

  loop {
    await sleep(step_time)
    step()
  }
}

fn step() {
  was_waiting = @is_selected_waiting
  preview(:off)
  @simulation.step()

  // Once the copy that was picked has its machine, the page turns to the next one that needs help.
  if was_waiting and not @is_selected_waiting { @selected_name = none }
}

pub fn toggle_pause() { @is_paused = not @is_paused }

// The clock is held during a drag, so that nothing shifts under the pointer.
pub fn hold_clock(is_held: Bool) { @is_clock_held = is_held }

pub fn step_by_hand() {
  @is_paused = true
  step()
}

pub fn open(chosen: Story) {
  deselect()
  @history.record(snapshot())
  @story = chosen
  @simulation = stories.begin(chosen, Random.below(1 << 30))
  @is_plan_hidden = chosen == :puzzle
  @is_untouched = true
  @is_paused = false
}

pub fn run(command: Command) {
  deselect()
  @history.record(snapshot())
  @is_untouched = false
  commands.apply(edit @simulation, command)
}

// The clock may have stepped since `shown` was drawn. She only gets the offer that she saw, with
// the warning that she saw, so a click on any other does nothing.
pub fn take_up(shown: Offer) {
  if @plan_offer == shown or @quote_offer == shown { run(shown.command) }
}

// Confirming the size that a workload already has isn't a change, so it leaves a plan running.
pub fn resize(resizing: Resizing) {
  if resizing.needs() != resizing.workload.needs() { run(:resize(resizing)) }
}

// This also takes back all that the scheduler has done since that change.
pub fn undo_change() {
  deselect()
  var earlier = snapshot()
  @history.undo(edit earlier)

  // Within a scenario, Undo leaves the clock alone, and doesn't hide an answer again.
  is_leaving_scenario = @is_untouched
  if is_leaving_scenario {
    @is_paused = earlier.is_paused
    @is_plan_hidden = earlier.is_plan_hidden
  }

  @story = earlier.story
  @is_untouched = earlier.is_untouched
  @simulation = earlier.simulation
}

fn snapshot() -> Snapshot {
  Snapshot {
    story: @story,
    simulation: @simulation,
    is_untouched: @is_untouched,
    is_paused: @is_paused,
    is_plan_hidden: @is_plan_hidden,
  }
}

pub fn reveal_plan() { @is_plan_hidden = false }

pub fn name_of(host: Int) -> Text { @cluster.machines[host].name }

pub fn select(name: Str?) {
  preview(:off)
  @selected_name = name
}

pub fn deselect() { select(none) }

pub fn toggle_preview(wanted: Preview) {
  preview(if @previewed == wanted { :off } else { wanted })
}

// Every change to what's drawn begins here.
fn preview(wanted: Preview) {
  @last_drawn = @cluster
  @previewed = wanted
}
