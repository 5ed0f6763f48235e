// What the page knows. The views read it, and change it only through the functions here.
import extra/undo
import ./rules/commands { Command }
import ./rules/diagnosis
import ./rules/fleet
import ./rules/model { Move, Replica }
import ./rules/plans
import ./rules/scheduler
import ./rules/simulation { Simulation }
import ./rules/stories { Story }

const step_time = 700ms

// What Undo can bring back.
type Snapshot {
  story: Story,
  simulation: Simulation,
  is_untouched: Bool,
  is_paused: Bool,
  is_plan_hidden: Bool,
}

pub var story = Story.third_idle
pub var simulation = stories.begin(:third_idle)
pub var is_paused = false
pub var is_plan_hidden = false
var is_clock_held = false
var history = undo.History<Snapshot>.new(max_steps: 100)

// Whether the person has yet to give a command in this scenario.
pub var is_untouched = true

// The name of the copy that the person has picked out.
var selected_name: Text? = none

// How many of the proposed moves the page is previewing, or 0 if it shows the cluster as it is.
pub var previewed = 0

// The cluster that was drawn before the latest change, so that copies can fly from where they were.
pub var last_drawn = fleet.empty_cluster()

// The cluster that's drawn.
pub live cluster = plans.rehearse(@simulation.cluster, @proposal[..@previewed])
  else panic("a proposal has already been rehearsed")

pub live is_busy = @simulation.is_busy()
pub live can_undo = @history.can_undo()
pub live has_fixed_machines = @story == :puzzle
pub live queue = scheduler.queue(@simulation.cluster)
pub live stuck = scheduler.stuck(@simulation.cluster)

live is_selected_waiting = @queue.any(replica => replica.name == @selected_name)

// The copy that the page explains. Unless one was picked, it's the one most in need of a machine.
live subject_name: Text? = @selected_name
  else @simulation.plan.last()?.name
  else @stuck.first()?.name
  else @queue.first()?.name

pub live subject: Replica? = @subject_name.map(name => @cluster.replicas[name])
pub live selected: Replica? = if @selected_name is none { none } else { @subject }

// The subject, if it's stuck in a way that moves might mend.
pub live plannable: Replica? = @stuck.first_where(
  replica => replica.name == @subject_name
    and diagnosis.obstacle(@simulation.cluster, replica) == :scattered
)

live proposal: List<Move> = match @plannable {
  some(replica) if @simulation.plan.is_empty() =>
    plans.propose(@simulation.cluster, replica.name) else []
  else => []
}

// The moves that are under way, or else those that are proposed.
pub live plan = if @simulation.plan.is_empty() { @proposal } else { @simulation.plan }
pub live moves_shown = @simulation.moves_made + @previewed

task keep_time {
  run while @is_busy and not @is_paused and not @is_clock_held and @previewed == 0

  loop {
    await sleep(step_time)
    step()
  }
}

fn step() {
  was_waiting = @is_selected_waiting
  preview(0)
  @simulation.step()

  // Once the copy that was picked has its machine, the page turns to the next one that needs help.
  if was_waiting and not @is_selected_waiting { @selected_name = none }
}

pub fn toggle_pause() { @is_paused = not @is_paused }

// The clock is held during a drag, so that nothing shifts under the pointer.
pub fn hold_clock(is_held: Bool) { @is_clock_held = is_held }

pub fn step_by_hand() {
  @is_paused = true
  step()
}

pub fn open(chosen: Story) {
  deselect()
  @history.record(snapshot())
  @story = chosen
  @simulation = stories.begin(chosen, Random.below(1 << 30))
  @is_plan_hidden = chosen == :puzzle
  @is_untouched = true
  @is_paused = false
}

pub fn run(command: Command) {
  deselect()
  @history.record(snapshot())
  @is_untouched = false
  commands.apply(edit @simulation, command)
}

// This also takes back all that the scheduler has done since that change.
pub fn undo_change() {
  deselect()
  var earlier = snapshot()
  @history.undo(edit earlier)

  // Within a scenario, Undo leaves the clock alone, and doesn't hide an answer again.
  is_leaving_scenario = @is_untouched
  if is_leaving_scenario {
    @is_paused = earlier.is_paused
    @is_plan_hidden = earlier.is_plan_hidden
  }

  @story = earlier.story
  @is_untouched = earlier.is_untouched
  @simulation = earlier.simulation
}

fn snapshot() -> Snapshot {
  Snapshot {
    story: @story,
    simulation: @simulation,
    is_untouched: @is_untouched,
    is_paused: @is_paused,
    is_plan_hidden: @is_plan_hidden,
  }
}

pub fn reveal_plan() { @is_plan_hidden = false }

pub fn name_of(host: Int) -> Text { @cluster.machines[host].name }

pub fn select(name: Str?) {
  preview(0)
  @selected_name = name
}

pub fn deselect() { select(none) }

pub fn toggle_preview(moves: Int) {
  preview(if @previewed == moves { 0 } else { moves })
}

// Every change to what's drawn begins here.
fn preview(moves: Int) {
  @last_drawn = @cluster
  @previewed = moves
}
