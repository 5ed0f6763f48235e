// A series of moves that makes room, as it's proposed and while it's carried out.
import icons { Icon }
import ../console
import ../rules/model { Move }
import ../rules/offers { Offer }
import ../rules/plans
import ../rules/simulation { Series }
import ./evictions { Evictions }
import ./words

live proposal_title = "{words.moves(console.proposal.size - 1)} would make room"

pub view Plan() {
  live under_way = console.simulation.under_way

  if @under_way is none and console.plannable is none { return }

  <section class="plan" aria-label="Plan">
    if @under_way is none and console.proposal.is_empty() {
      <h3>"No plan was found"</h3>
      <p>
        "The search stops at {plans.max_moves} moves, and can miss a plan. Try moving copies by hand, or scaling a workload down."
      </p>
    } else if console.is_plan_hidden {
      <h3>{@proposal_title}</h3>
      <p>"Can you see how? Pick a copy, and each machine says whether it would take it."</p>
      <button on.click={console.reveal_plan()}>"Show me"</button>
    } else {
      if @under_way is some(series) {
        <UnderWay series={series}/>
      } else if console.plan_offer is some(offer) {
        <Proposal moves={console.proposal} evictions={offer.evictions}/>
      }
      <StartButton offer={console.plan_offer}/>
    }
  </section>
}

view Proposal(moves: [Move], evictions: [Text]) {
  <header><h3>{@proposal_title}</h3></header>
  <Steps moves={moves} has_goal can_preview/>
  if evictions.is_empty() {
    <p>"Nothing is evicted. Pick a step to preview it."</p>
  } else {
    <Evictions names={evictions}/>
    <p>"Pick a step to preview it."</p>
  }
}

view UnderWay(series: Series) {
  <header>
    <h3>
      match series.kind {
        :plan => "Room for {series.goal()}"
        :quote => "Placing the quoted copies"
      }
    </h3>
    <button class="link" on.click={console.run(:stop_plan)}>"Stop moving"</button>
  </header>
  <Steps moves={series.moves} has_goal={series.kind == :plan} made={series.made}/>
  <p>"Other work waits until this is done."</p>
}

// This stays while the moves are made, so that pressing it doesn't send the focus elsewhere.
view StartButton(offer: Offer?) {
  <button
    class="primary"
    disabled={offer is none}
    on.click={if offer is some(shown) { console.take_up(shown) }}
  >
    if offer is not none {
      "Make these moves"
    } else if console.is_paused {
      "Paused"
    } else {
      "Moving…"
    }
  </button>
}

// With `has_goal`, the last move is the one that the others make room for, and is set apart.
view Steps(moves: [Move], has_goal: Bool, made: Int = 0, can_preview: Bool = false) {
  <ol>
    for index, move in moves key index {
      is_own_step = has_goal and index == moves.size - 1
      <li class.own-step={is_own_step}>
        if is_own_step { <p>"Then {move.name} has room:"</p> }
        <Step number={index + 1} move={move} is_done={index < made} can_preview={can_preview}/>
      </li>
    }
  </ol>
}

view Step(number: Int, move: Move, is_done: Bool, can_preview: Bool) {
  <button
    class="plain step"
    class.done={is_done}
    disabled={not can_preview}
    aria-pressed={console.previewed == :moves(number)}
    on.click={console.toggle_preview(:moves(number))}
  >
    <span class="step-number">
      if is_done { <Icon name={icons.check}/> } else { "{number}" }
    </span>
    <span class="step-text">
      if move.from is some(from) {
        "Move " <b>{move.name}</b> " from {console.name_of(from)} to {console.name_of(move.to)}"
      } else {
        "Start " <b>{move.name}</b> " on {console.name_of(move.to)}"
      }
    </span>
  </button>
}
