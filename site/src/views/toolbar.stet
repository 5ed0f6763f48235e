// The bar along the top of the page.
import icons { Icon }
import ../console
import ./leaks { LeakMenu }

pub view Toolbar(on.deploy) {
  <header class="toolbar">
    <h1><Icon name={icons.boxes}/>"Room on the Cluster"</h1>
    <ClockControls/>
    <div class="controls">
      <LeakMenu/>
      <button on.click={on.deploy()}><Icon name={icons.plus}/>"Add a workload"</button>
    </div>
  </header>
}

view ClockControls() {
  <div class="controls clock" role="group" aria-label="Clock">
    <button class="ghost pause" on.click={console.toggle_pause()}>
      if console.is_paused {
        <Icon name={icons.play}/>"Resume"
      } else {
        <Icon name={icons.pause}/>"Pause"
      }
    </button>
    <button class="ghost" disabled={not console.is_busy} on.click={console.step_by_hand()}>
      <Icon name={icons.step_forward}/>"Step"
    </button>
    <button class="ghost" disabled={not console.can_undo} on.click={console.undo_command()}>
      <Icon name={icons.undo_2}/>"Undo"
    </button>
  </div>
}
