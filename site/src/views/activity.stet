// The log of what has happened, in sentences.
import ../console
import ../rules/commands { Command }
import ../rules/simulation { Event }
import ./words

pub view Activity() {
  <section class="activity panel" aria-label="Activity">
    <h2>"Activity"</h2>
    if console.simulation.log.is_empty() {
      <p class="muted">
        "Nothing has happened yet. Each placement, eviction and move will be listed here."
      </p>
    }
    <ol tabindex="0" aria-label="Events, latest first">
      for entry in console.simulation.log.reversed() {
        <li class={tone(entry.event)}>{describe(entry.event)}</li>
      }
    </ol>
  </section>
}

fn tone(event: Event) -> Literal {
  match event {
    :commanded(_) => "yours"
    :placed(_) | :emptied(_) | :retired(_) => "good"
    :evicted(_, _, _) | :plan_dropped => "caution"
    :crashed(_, _, _) => "bad"
  }
}

pub fn describe(event: Event) -> Text {
  match event {
    :commanded(command) => "You {deed(command)}."
    :placed(move) => match move.from {
      some(from) => "{move.name} moved from {console.name_of(from)} to {console.name_of(move.to)}."
      none => "{move.name} started on {console.name_of(move.to)}."
    }
    :evicted(name, host, evictor) =>
      "{name} was evicted from {console.name_of(host)} for {evictor}."
    :crashed(name, host, gib) =>
      "{name} ran out of memory on {console.name_of(host)} at {gib} GiB, and was killed."
    :emptied(host) => "{console.name_of(host)} is now empty."
    :retired(host) => "{console.name_of(host)} is now retired, and off the bill."
    :plan_dropped => "The rest of the plan was dropped, since the cluster changed."
  }
}

fn deed(command: Command) -> Text {
  match command {
    :deploy(workload, copies) => "added {words.copies(copies)} of {workload.name}"
    :scale_down(workload_name) => "removed a copy of {workload_name}"
    :resize(resizing) => {
      workload = resizing.workload
      "resized {workload.name} from {words.amounts(workload.needs())} to {words.amounts(resizing.needs())}"
    }
    :delete(workload_name) => "deleted {workload_name}"
    :fail_zone(zone) => "failed {zone.label}"
    :restore_zone(zone) => "restored {zone.label}"
    :drain(host) => "began emptying {console.name_of(host)}"
    :retire(host) => "began retiring {console.name_of(host)}"
    :reopen(host) => "reopened {console.name_of(host)}"
    :add_machine(order) => "added a {order.size.label} machine to {order.zone.label}"
    :start_leak(name) => "started a memory leak in {name}"
    :fix_leak(name) => "fixed the leak in {name}"
    :move(name, host) => "put {name} on {console.name_of(host)}"
    :make_room(name) => "began making room for {name}"
    :accept(quote) => "accepted a quote for {words.machines(quote.orders.size)}, at {words.dollars(quote.price())} a month"
    :stop_plan => "stopped the plan"
  }
}
