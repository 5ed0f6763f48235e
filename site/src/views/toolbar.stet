// The bar along the top of the page.
import icons { Icon }
import widgets/menus
import ../console
import ../rules/stories { Story }
import ./leaks { LeakMenu }

pub view Toolbar(on.deploy) {
  <header class="toolbar">
    <h1><Icon name={icons.boxes}/>"Room on the Cluster"</h1>
    <StoryMenu/>
    <ClockControls/>
    <div class="controls">
      <LeakMenu/>
      <button data-tip="Choose a size and a priority" data-tip-keys="N" on.click={on.deploy()}>
        <Icon name={icons.plus}/>"Add a workload"
      </button>
    </div>
  </header>
}

// This isn't a Select, whose button would take the shortcuts' letters while it has the focus.
view StoryMenu() {
  <menus.Menu class="scenario" aria-label="Scenario: {console.story.title}">
    view label() {
      <span class="muted">"Scenario"</span>{console.story.title}<Icon name={icons.chevron_down}/>
    }
    for story in Story.all {
      <menus.RadioItem checked={story == console.story} on.click={console.open(story)}>
        {story.title}
      </menus.RadioItem>
    }
  </menus.Menu>
}

view ClockControls() {
  <div class="controls clock" role="group" aria-label="Clock">
    <button
      class="ghost pause"
      data-tip="Stop or start the clock"
      data-tip-keys="P"
      on.click={console.toggle_pause()}
    >
      if console.is_paused {
        <Icon name={icons.play}/>"Resume"
      } else {
        <Icon name={icons.pause}/>"Pause"
      }
    </button>
    <button
      class="ghost"
      disabled={not console.is_busy}
      data-tip="Let one thing happen"
      data-tip-keys="S"
      on.click={console.step_by_hand()}
    >
      <Icon name={icons.step_forward}/>"Step"
    </button>
    <button
      class="ghost"
      disabled={not console.can_undo}
      data-tip="Go back to before your last change"
      on.click={console.undo_change()}
    >
      <Icon name={icons.undo_2}/>"Undo"
    </button>
  </div>
}
