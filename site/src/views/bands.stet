// The geometry of a machine's picture. It's a tank whose left side measures cores and whose right
// side measures memory, so each copy is a band whose two ends show what it reserves.
import ../rules/model { Replica, Resources }

pub const width = 160
pub const height = 212

const core_height = 14.0
const gib_height = 3.5

// This leaves some room above the largest machine, for a copy that overflows it.
const ceiling = Resources { cpu: 15, memory: 60 }

pub data Band { bottom: Resources, top: Resources }
pub data Layer { replica: Replica, band: Band }

pub fn band(bottom: Resources, thickness: Resources) -> Band {
  Band { bottom, top: bottom.plus(thickness) }
}

// The least important copies go on top, since they're the first to be evicted.
pub fn stack(replicas: [Replica]) -> List<Layer> {
  var layers = List<Layer>()
  for replica in replicas.sorted_by(one => -one.workload.priority.rank) {
    level = layers.last()?.band.top else Resources {}
    layers.push(Layer { replica, band: band(level, replica.needs()) })
  }

  layers
}

// The sliver along the top of a copy's band that its leak has added.
pub fn Layer.leak(self) -> Band {
  Band { bottom: @band.top.minus(Resources { memory: @replica.leaked }), top: @band.top }
}

pub fn left_y(level: Resources) -> F64 {
  F64(height) - F64(min(level.cpu, ceiling.cpu)) * core_height
}

pub fn right_y(level: Resources) -> F64 {
  F64(height) - F64(min(level.memory, ceiling.memory)) * gib_height
}

pub fn Band.left_middle(self) -> F64 { (left_y(@bottom) + left_y(@top)) / 2.0 }

pub fn Band.right_middle(self) -> F64 { (right_y(@bottom) + right_y(@top)) / 2.0 }

// An SVG path. Both ends are flat, so that they can be labeled and compared.
pub fn Band.outline(self) -> Text {
  (top_left, top_right) = (left_y(@top), right_y(@top))
  (low_left, low_right) = (left_y(@bottom), right_y(@bottom))
  "M0 {top_left} H62 C94 {top_left} 94 {top_right} 126 {top_right} H{width} "
    + "V{low_right} H126 C94 {low_right} 94 {low_left} 62 {low_left} H0 Z"
}
