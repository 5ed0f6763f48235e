// A series of moves that makes room, as it's proposed and while it's carried out.
import icons { Icon }
import ../console
import ../rules/model { Move }
import ../rules/plans

pub view Plan() {
  live is_under_way = not console.simulation.plan.is_empty()

  if console.plan.last() is some(goal) {
    <section class="plan" aria-label="Plan">
      <header>
        if @is_under_way {
          <h3>"Room for {goal.name}"</h3>
          <button class="link" on.click={console.run(:stop_plan)}>"Stop moving"</button>
        } else {
          <h3>"{(console.plan.size - 1).with_noun("move", "moves")} would make room"</h3>
        }
      </header>
      <ol>
        for index, move in console.plan key index {
          <li><Step number={index + 1} move={move} can_preview={not @is_under_way}/></li>
        }
      </ol>
      <p>
        if @is_under_way {
          "Other work waits until this is done."
        } else {
          "Nothing is evicted. Pick a step to preview it."
        }
      </p>
      <button
        class="primary"
        disabled={@is_under_way}
        on.click={console.run(:make_room(goal.name))}
      >
        if @is_under_way { "Moving…" } else { "Make these moves" }
      </button>
    </section>
  } else if console.plannable is not none {
    <section class="plan" aria-label="Plan">
      <h3>"No plan was found"</h3>
      <p>
        "The search looked up to {plans.max_moves} moves ahead. Try moving some copies by hand, or scaling a workload down."
      </p>
    </section>
  }
}

view Step(number: Int, move: Move, can_preview: Bool) {
  live is_done = number <= console.simulation.moves_made

  <button
    class="plain step"
    class.done={@is_done}
    disabled={not can_preview}
    aria-pressed={console.previewed == number}
    on.click={console.toggle_preview(number)}
  >
    <span class="step-number">
      if @is_done { <Icon name={icons.check}/> } else { "{number}" }
    </span>
    <span class="step-text">
      if move.from is some(from) {
        "Move " <b>{move.name}</b> " from {console.name_of(from)} to {console.name_of(move.to)}"
      } else {
        "Start " <b>{move.name}</b> " on {console.name_of(move.to)}"
      }
    </span>
  </button>
}
