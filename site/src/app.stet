// A cloud console that explains why a workload won't fit, and how to make room for it.
import widgets/shortcuts { Command }
import widgets/toasts
import widgets/tooltips
import ./console
import ./rules/cluster { Cluster }
import ./rules/commands
import ./rules/fleet
import ./rules/forecasts
import ./rules/plans
import ./rules/puzzles
import ./rules/quotes
import ./rules/simulation { Simulation }
import ./rules/stories
import ./views/activity { Activity }
import ./views/board { Board }
import ./views/carrying { Carried }
import ./views/deploy { DeployDialog }
import ./views/inspector { Inspector }
import ./views/leaks { Leaks }
import ./views/legend { Legend }
import ./views/summary { Summary }
import ./views/toolbar { Toolbar }
import ./views/workload_table { WorkloadTable }

// No handler or task can stop or delete a copy except by a step or a command, whose claims say
// when. Dealing a puzzle only deletes from the new cluster that it's building, and playing one out
// only returns names.
claim never uses Cluster.kill except [Simulation.step]
claim never uses Cluster.preempt except [Simulation.step, forecasts.play_out]
claim never uses Cluster.grow except [Simulation.step]
claim never uses Cluster.fail_zone except [commands.apply]
claim never uses Cluster.remove except [commands.apply, puzzles.deal]

// Nor can one take the room that a plan is making, or close a machine that the plan needs.
claim never uses Cluster.place except [
  Simulation.step,
  forecasts.play_out,
  commands.apply,
  plans.rehearse,
  stories.begin,
]

claim never uses Cluster.resize except [commands.apply]
claim never uses Cluster.drain except [commands.apply]

// Nor can one add or retire a machine.
claim never uses Cluster.retire except [commands.apply]
claim never uses Cluster.add_machine except [commands.apply, fleet.empty_cluster, quotes.preview]

type Shortcut = pause | step | undo | deploy | deselect

const keyboard = [
  Command { id: Shortcut.pause, label: "Pause or resume", keys: "p" },
  Command { id: Shortcut.step, label: "Step", keys: "s" },
  Command { id: Shortcut.undo, label: "Undo", keys: "mod+z" },
  Command { id: Shortcut.deploy, label: "Add a workload", keys: "n" },
  Command { id: Shortcut.deselect, label: "Deselect, or leave a preview", keys: "escape" },
]

var is_deploying = false
var listener = shortcuts.Listener()

fn press(key: KeyEvent) {
  // An Undo could take away the copy that's being dragged.
  if carrying.drag.is_pressed { return }

  shortcut = @listener.press(key, keyboard) else return
  match shortcut {
    :pause => console.toggle_pause()
    :step => if console.is_busy { console.step_by_hand() }
    :undo => console.undo_change()
    :deploy => @is_deploying = true
    :deselect => console.deselect()
  }
}

view Page() {
  <div
    class="page"
    on.mount={carrying.guard_clicks()}
    on.keydown={press(event)}
    on.pointerdown={carrying.begin(event)}
    on.touchmove={if carrying.drag.is_lifted { event.prevent_default() }}
  >
    <Toolbar on.deploy={@is_deploying = true}/>
    <main>
      <div class="top"><Summary/></div>
      <div class="details">
        <div class="current"><Leaks/><Inspector/></div>
        <div class="reference"><Legend/><Activity/></div>
      </div>
      <div class="stage"><Board/></div>
      <div class="inventory"><WorkloadTable/></div>
    </main>
    if @is_deploying { <DeployDialog on.close={@is_deploying = false}/> }
    <Carried/>
    <toasts.ToastList/>
    <tooltips.Tooltips/>
  </div>
}
