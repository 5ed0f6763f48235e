// The headline, and meters that show how the free room is split between the machines.
import ../console
import ../rules/diagnosis
import ../rules/puzzles
import ./activity
import ./words

live headline = match console.stuck {
  _ if console.previewed is :moves(count) =>
    "Preview: after step {count} of {console.proposal.size}"
  _ if console.previewed == :quote => "Preview: with the quote accepted"
  [] if console.queue.is_empty() => "{@idle}, and nothing is waiting."
  [] if console.is_paused => "Paused, with {words.copies(console.queue.size)} to place."
  [] => "Finding room for {words.copies(console.queue.size)}…"
  [only] => "{@idle}, {@but} {only.name} has nowhere to go."
  else => "{@idle}, {@but} {console.stuck.size} copies have nowhere to go."
}

live idle_percent = diagnosis.idle_percent(console.cluster)

live idle = if console.cluster.open_hosts().is_empty() {
  "No machine is open"
} else {
  "{@idle_percent}% of the cluster is idle"
}

live but = if @idle_percent >= 15 { "yet" } else { "and" }

live latest: Text = match copy console.simulation.log.last() {
  _ if console.previewed == :quote =>
    "Nothing has been bought yet. Press Preview again to leave it."
  _ if console.is_previewing => "Nothing has moved yet. Pick that step again to leave the preview."
  _ if console.is_puzzle and puzzles.score(console.simulation) is some(moves) => "Solved in {words.moves(moves)}! Par is {puzzles.par}. There’s a new puzzle in the Scenario menu."
  some(entry) if console.is_untouched =>
    "{console.story.hint} Latest: {activity.describe(entry.event)}"
  some(entry) => activity.describe(entry.event)
  none => console.story.hint
}

pub view Summary() {
  live gaps = console.cluster.open_hosts().map(host => (host, console.cluster.free(host)))
  live capacity = diagnosis.total_capacity(console.cluster)

  <section class="summary" aria-label="Summary">
    <div>
      <h2 class="headline">{@headline}</h2>
      <p class="latest" role="status">{@latest}</p>
    </div>
    <p class="bill">
      <b>{words.dollars(console.cluster.monthly_cost())}</b>" a month "
      <small>"for {words.machines(console.cluster.owned_hosts().size)}"</small>
    </p>
    <div class="meters">
      <Meter
        unit="cores"
        capacity={@capacity.cpu}
        gaps={@gaps.map(((host, free)) => (host, free.cpu))}
      />
      <Meter
        unit="GiB"
        capacity={@capacity.memory}
        gaps={@gaps.map(((host, free)) => (host, free.memory))}
      />
    </div>
  </section>
}

// Each of `gaps` is a machine, and how much it has free.
view Meter(unit: Str, capacity: Int, gaps: [(Int, Int)]) {
  live free = gaps.sum(gap => gap.1)

  <div class="meter" aria-hidden="true">
    <span class="reserved" style.flex-grow={capacity - @free}></span>
    for (host, amount) in gaps key host {
      if amount > 0 {
        <span
          class="gap"
          style.flex-grow={amount}
          data-tip="{amount} free on {console.cluster.machines[host].name}"
        ></span>
      }
    }
  </div>
  <p><b>"{@free}"</b>" of {capacity} {unit} free"</p>
}
