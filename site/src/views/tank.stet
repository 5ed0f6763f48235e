// The picture of one machine.
import ../console
import ../rules/model { Resources }
import ./bands { Layer }
import ./colors
import ./words

// A thinner band has no room for its label.
const least_labeled_gib = 3

pub view Tank(host: Int) {
  live machine = console.cluster.machines[host]
  live walls = bands.band(Resources {}, @machine.capacity())

  <svg
    class="tank"
    viewBox="0 0 {bands.width} {bands.height}"
    role="group"
    aria-label="Copies on {@machine.name}"
  >
    <path class="walls" d={@walls.outline()}/>
    for layer in bands.stack(console.cluster.residents(host)) key layer.replica.name {
      <CopyBand layer={layer}/>
    }
  </svg>
}

view CopyBand(layer: Layer) {
  live name = layer.replica.name
  live needs = layer.replica.needs()

  <g
    class="copy"
    style.--hue={colors.hue(layer.replica.workload)}
    aria-label={@name}
    data-tip="{@name}: {words.amounts(@needs)}, {layer.replica.workload.priority.name}"
  >
    <path d={layer.band.outline()}/>
    <text class="name" x="5" y={layer.band.left_middle()}>{@name}</text>
    if @needs.memory >= least_labeled_gib {
      <text class="gib" x={bands.width - 5} y={layer.band.right_middle()}>"{@needs.memory}"</text>
    }
  </g>
}
