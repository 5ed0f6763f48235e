// What the page knows. The views read it, and change it only through the functions here.
import extra/undo
import ./rules/commands { Command }
import ./rules/model { Replica }
import ./rules/scheduler
import ./rules/simulation { Simulation }
import ./rules/stories

const step_time = 700ms

pub var simulation = stories.third_idle()
pub var is_paused = false
var history = undo.History<Simulation>.new(max_steps: 100)

// The name of the copy that the person has picked out.
var selected_name: Text? = none

pub live cluster = @simulation.cluster
pub live is_busy = @simulation.is_busy()
pub live can_undo = @history.can_undo()
pub live queue = scheduler.queue(@cluster)
pub live stuck = @queue.filter(replica => scheduler.choose(@cluster, replica) is none)

pub live selected: Replica? = if @selected_name is some(name) {
  @cluster.replicas.get(name)
} else {
  none
}

// The copy that the page explains. Unless one was picked, it's the one most in need of a machine.
pub live subject: Replica? = @selected else @stuck.first() else @queue.first()

task keep_time {
  run while @is_busy and not @is_paused

  loop {
    await sleep(step_time)
    @simulation.step()
  }
}

pub fn toggle_pause() { @is_paused = not @is_paused }

pub fn step_by_hand() {
  @is_paused = true
  @simulation.step()
}

pub fn run(command: Command) {
  @history.record(@simulation)
  commands.apply(edit @simulation, command)
  deselect()
}

// This also takes back all that the scheduler has done since that command.
pub fn undo_command() {
  @history.undo(edit @simulation)
  deselect()
}

pub fn name_of(host: Int) -> Text { @cluster.machines[host].name }

pub fn select(name: Str) { @selected_name = name }

pub fn deselect() { @selected_name = none }
