// A series of moves that makes room, as it's proposed and while it's carried out.
import icons { Icon }
import ../console
import ../rules/model { Move }
import ../rules/plans
import ./words

live offer = "{words.moves(console.plan.size - 1)} would make room"

pub view Plan() {
  if console.plan.is_empty() and console.plannable is none { return }

  <section class="plan" aria-label="Plan">
    if console.plan.is_empty() {
      <h3>"No plan was found"</h3>
      <p>
        "The search stops at {plans.max_moves} moves, and can miss a plan. Try moving copies by hand, or scaling a workload down."
      </p>
    } else if console.is_plan_hidden {
      <h3>{@offer}</h3>
      <p>"Can you see how? Pick a copy, and each machine says whether it would take it."</p>
      <button on.click={console.reveal_plan()}>"Show me"</button>
    } else {
      <Moves goal={console.plan[console.plan.size - 1].name} evictions={console.plan_evictions}/>
    }
  </section>
}

view Moves(goal: Str, evictions: [Text]) {
  live is_under_way = not console.simulation.plan.is_empty()

  <header>
    if @is_under_way {
      <h3>
        if console.simulation.is_plan_quoted {
          "Placing the quoted copies"
        } else {
          "Room for {goal}"
        }
      </h3>
      <button class="link" on.click={console.run(:stop_plan)}>"Stop moving"</button>
    } else {
      <h3>{@offer}</h3>
    }
  </header>
  <ol>
    for index, move in console.plan key index {
      is_own_step = index == console.plan.size - 1 and not console.simulation.is_plan_quoted
      <li class.own-step={is_own_step}>
        if is_own_step { <p>"Then {goal} has room:"</p> }
        <Step number={index + 1} move={move} can_preview={not @is_under_way}/>
      </li>
    }
  </ol>
  if @is_under_way {
    <p>"Other work waits until this is done."</p>
  } else if evictions.is_empty() {
    <p>"Nothing is evicted. Pick a step to preview it."</p>
  } else {
    <p class="evictions">{words.evictions(evictions)}</p>
    <p>"Pick a step to preview it."</p>
  }
  <button class="primary" disabled={@is_under_way} on.click={console.make_room(goal, evictions)}>
    if not @is_under_way {
      "Make these moves"
    } else if console.is_paused {
      "Paused"
    } else {
      "Moving…"
    }
  </button>
}

view Step(number: Int, move: Move, can_preview: Bool) {
  live is_done = number <= console.simulation.moves_made

  <button
    class="plain step"
    class.done={@is_done}
    disabled={not can_preview}
    aria-pressed={console.previewed == :moves(number)}
    on.click={console.toggle_preview(:moves(number))}
  >
    <span class="step-number">
      if @is_done { <Icon name={icons.check}/> } else { "{number}" }
    </span>
    <span class="step-text">
      if move.from is some(from) {
        "Move " <b>{move.name}</b> " from {console.name_of(from)} to {console.name_of(move.to)}"
      } else {
        "Start " <b>{move.name}</b> " on {console.name_of(move.to)}"
      }
    </span>
  </button>
}
