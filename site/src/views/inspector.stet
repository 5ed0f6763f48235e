// The copies that need a machine, and the story of the one that's being explained.
import icons { Icon }
import ../console
import ../rules/diagnosis
import ../rules/model { Replica, Resources }
import ../rules/scheduler
import ../rules/simulation { Series }
import ./colors { Swatch }
import ./leaks { LeakButton }
import ./plan { Plan }
import ./quote { QuoteCard }
import ./words

pub view Inspector() {
  <section class="inspector panel" aria-label="Inspector" tabindex="-1">
    <Queue/>
    if console.subject is some(replica) {
      <Subject replica={replica}/>
    } else if console.cluster.replicas.is_empty() {
      <p class="muted">"Nothing is running yet."</p>
    } else {
      <p class="muted">
        "Every copy has a machine. Pick one to see where else it could go, or make some trouble."
      </p>
    }
    <Plan/>
    <QuoteCard/>
  </section>
}

view Queue() {
  <h2 class="queue-title">"Waiting for a machine: {console.queue.size}"</h2>
  if not console.queue.is_empty() {
    <div class="queue">
      for replica in console.queue {
        <button
          class="small"
          aria-label="Explain {replica.name}"
          aria-pressed={console.subject?.name == replica.name}
          data-copy={replica.name}
          on.click={console.select(replica.name)}
        >
          <Swatch workload={replica.workload}/>{replica.name}
        </button>
      }
    </div>
  }
}

view Subject(replica: Replica) {
  <header>
    <h3><Swatch workload={replica.workload}/>{replica.name}</h3>
    if console.selected is not none {
      <button class="ghost icon small" aria-label="Deselect" on.click={console.deselect()}>
        <Icon name={icons.x}/>
      </button>
    }
  </header>
  <p class="facts">
    <span class="badge">{words.cores(replica.workload.cpu)}</span>
    <span class="badge">"{replica.needs().memory} GiB"</span>
    <span class="badge">"{replica.workload.priority.label} priority"</span>
    if replica.workload.stays_apart { <span class="badge">"Stays apart"</span> }
  </p>
  <p class="explanation">{explain(replica)}</p>
  if not console.is_previewing and not scheduler.needs_machine(console.cluster, replica) {
    <LeakButton name={replica.name}/>
  }
}

fn explain(replica: Replica) -> Text {
  match console.previewed {
    :off => part_in_series(replica) else situation(replica)
    :moves(count) => "The board shows how things would stand after step {count}. Every machine stays within its capacity at each step along the way."
    :quote => quote_preview()
  }
}

fn quote_preview() -> Text {
  shown = "The board shows how things would stand with the quoted machines."
  has_warning = console.quote_offer is some(offer) and not offer.evictions.is_empty()
  if has_warning { shown } else { "{shown} No other copy is disturbed." }
}

// What the moves that are under way mean for a copy, if anything.
fn part_in_series(replica: Replica) -> Text? {
  series = try console.simulation.under_way
  match series.kind {
    :plan if series.goal() == replica.name => "Room is being made for it. Each copy that moves reserves its place on the new machine before it gives up the old one."
    :quote if scheduler.needs_machine(console.cluster, replica) => part_in_quote(series, replica)
    else => none
  }
}

// The scheduler would have its own use for the new machines, but it has no say until they're
// filled.
fn part_in_quote(series: Series, replica: Replica) -> Text {
  match series.moves.first_where(move => move.name == replica.name) {
    some(move) => "It will go to {console.name_of(move.to)}, as quoted."
    none => "It isn’t in the quote, so its turn comes once the quoted copies have been placed."
  }
}

fn situation(replica: Replica) -> Text {
  host = replica.host else return outlook(replica)
  if scheduler.needs_machine(console.cluster, replica) {
    "It keeps running on {console.name_of(host)} until it can leave. {outlook(replica)}"
  } else {
    others = console.cluster.hosts().count(other => console.cluster.accepts(replica, other))
    "It’s running on {console.name_of(host)}, and {others.with_noun("other machine", "other machines")} would take it."
  }
}

fn outlook(replica: Replica) -> Text {
  placement = scheduler.choose(console.cluster, replica) else return why_stuck(replica)
  machine = console.name_of(placement.host)
  if placement.victims.is_empty() {
    "As things stand, it will go to {machine}."
  } else {
    "As things stand, it will go to {machine}, evicting {words.list(placement.victims)}."
  }
}

fn why_stuck(replica: Replica) -> Text {
  match diagnosis.obstacle(console.cluster, replica) {
    :all_closed => "No machine is taking work. Restore a zone, or reopen a machine."
    :too_large => "It’s too large for any open machine, even an empty one, so no move can help."
    :no_zone_left => "Its copies stay apart, and there’s already one in every zone that has a large enough machine open. No move can help."
    :too_little_free => "{shortage(replica.needs())}, so moves alone can’t make room."
    :scattered => "{pieces(replica)} A copy has to fit on one machine, and none that may take it has enough of both."
  }
}

fn shortage(needs: Resources) -> Text {
  free = diagnosis.total_free(console.cluster)
  (resource, needed, left) = if needs.memory <= free.memory {
    ("cores", words.cores(needs.cpu), words.cores(free.cpu))
  } else if needs.cpu <= free.cpu {
    ("memory", "{needs.memory} GiB", "{free.memory} GiB")
  } else {
    ("both cores and memory", words.amounts(needs), words.amounts(free))
  }

  "The open machines are short of {resource}. It needs {needed}, and they have {left} free between them"
}

fn pieces(replica: Replica) -> Text {
  in_all =
    "The cluster has {words.amounts(diagnosis.total_free(console.cluster))} free, but in pieces."
  if not replica.workload.stays_apart { return in_all }
  "{in_all} The zones that it may enter have {words.amounts(diagnosis.free_for(console.cluster, replica))} of that."
}
