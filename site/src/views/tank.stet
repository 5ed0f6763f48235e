// The picture of one machine.
import ../console
import ../rules/model { Move, Replica, Resources }
import ./bands { Band, Layer }
import ./colors
import ./flights
import ./words

// A thinner band has no room for its label.
const least_labeled_gib = 3

// The pattern that every tank fills its overflow with. It's drawn once.
pub view Hatching() {
  <svg class="shared" aria-hidden="true">
    <pattern
      id="hatching"
      width="5"
      height="5"
      patternUnits="userSpaceOnUse"
      patternTransform="rotate(45)"
    >
      <rect width="1.5" height="5"/>
    </pattern>
  </svg>
}

pub view Tank(host: Int) {
  live machine = console.cluster.machines[host]
  live layers = bands.stack(console.cluster.residents(host))
  live walls = bands.band(Resources {}, @machine.capacity())

  // Where the copy that's being explained would lie, if it were put on top of the others.
  live ghost: Band? = if console.subject is some(replica) and could_visit(replica, host) {
    bands.band(console.cluster.reserved(host), replica.needs())
  } else {
    none
  }

  <svg
    class="tank"
    viewBox="0 0 {bands.width} {bands.height}"
    role="group"
    aria-label="Copies on {@machine.name}"
  >
    // The walls cover this, so that it only shows where the ghost overflows them.
    if @ghost is some(ghost) { <path class="overflow" d={ghost.outline()}/> }
    <path class="walls" d={@walls.outline()}/>
    for layer in @layers key layer.replica.name {
      <CopyBand layer={layer} host={host}/>
    }
    if @ghost is some(ghost) { <Ghost band={ghost} capacity={@machine.capacity()}/> }
    for layer in @layers key layer.replica.name { <MoveTag layer={layer}/> }
  </svg>
}

fn could_visit(replica: Replica, host: Int) -> Bool {
  replica.host != host and console.cluster.allows(replica, host)
}

view Ghost(band: Band, capacity: Resources) {
  live excess = band.top.minus(capacity)
  live inside = if @excess.cpu > 0 { Band { ..band, top: capacity } } else { band }

  <g class="ghost-band" class.fits={band.top.fits_in(capacity)} aria-hidden="true">
    <path d={band.outline()}/>
    if capacity.cpu - band.bottom.cpu >= 2 and console.subject is some(replica) {
      <text class="visitor" x="5" y={@inside.left_middle()}>"{replica.name}?"</text>
    }
    if @excess.cpu > 0 {
      <text x="4" y={label_y(bands.left_y(band.top))}>"+{@excess.cpu}"</text>
    }
    if @excess.memory > 0 {
      <text class="gib" x={bands.width - 4} y={label_y(bands.right_y(band.top))}>
        "+{@excess.memory}"
      </text>
    }
  </g>
}

// A label goes above the ghost's top edge, or just below if that's at the top of the picture.
fn label_y(edge: F64) -> F64 {
  if edge > 12.0 { edge - 7.0 } else { edge + 9.0 }
}

view CopyBand(layer: Layer, host: Int) {
  var flight = flights.arrival(layer.replica.name, host, layer.band.left_middle())
  var has_landed = false

  live name = layer.replica.name
  live needs = layer.replica.needs()
  live is_selected = console.selected?.name == @name

  fn toggle() {
    if @is_selected { console.deselect() } else { console.select(@name) }
  }

  <g
    class="copy"
    class.flying={@flight is not none and not @has_landed}
    style.--from-x="{@flight?.x else 0.0}px"
    style.--from-y="{@flight?.y else 0.0}px"
    style.--hue={colors.hue(layer.replica.workload)}
    aria-label={@name}
    role="button"
    tabindex="0"
    aria-pressed={@is_selected}
    class.sibling={console.subject is some(subject) and subject.is_sibling_of(layer.replica)}
    on.animationend={@has_landed = true}
    data-copy={@name}
    on.click={toggle()}
    on.keydown.enter={toggle()}
    on.keydown.space.prevent={toggle()}
    data-tip="{@name}: {words.amounts(@needs)}, {layer.replica.workload.priority.name}"
  >
    <path d={layer.band.outline()}/>
    if console.simulation.leaking.has(@name) { <path class="leaked" d={layer.leak().outline()}/> }
    <text class="name" x="5" y={layer.band.left_middle()}>{@name}</text>
    if @needs.memory >= least_labeled_gib {
      <text class="gib" x={bands.width - 5} y={layer.band.right_middle()}>"{@needs.memory}"</text>
    }
  </g>
}

// The moves that are under way or proposed, and how many of them the board shows as made.
live tagged_moves: List<Move> = console.simulation.under_way?.moves else console.proposal

live moves_shown: Int = match console.previewed {
  :moves(count) => count
  else => console.simulation.under_way?.made else 0
}

// Marks a copy that has yet to move, with the number of its step and where it goes.
view MoveTag(layer: Layer) {
  if console.is_plan_hidden or console.previewed == :quote { return }

  ahead = @tagged_moves[@moves_shown..]
  index = ahead.find_where(move => move.name == layer.replica.name) else return
  middle = (layer.band.left_middle() + layer.band.right_middle()) / 2.0

  <g class="move-tag" transform="translate(98 {middle})" aria-hidden="true">
    <rect x="-25" y="-8" width="50" height="16" rx="8"/>
    <text>"{@moves_shown + index + 1} → {console.name_of(ahead[index].to)}"</text>
  </g>
}
