// Where a band flies in from, when its copy has just arrived on a machine.
import page { Rect }
import ../console
import ./bands

// How far the place that a copy came from is from its band, in the units of a machine's picture.
pub data Flight { x: F64, y: F64 }

pub fn arrival(name: Str, host: Int, middle: F64) -> Flight? {
  was = try console.last_drawn.replicas.get(name)
  if was.host == host or Window.matches_media("(prefers-reduced-motion: reduce)") { return none }

  here = try tank_box(console.name_of(host))
  from = was.host else return offset(try page.rect(".queue-title"), here, -middle)
  layer =
    try bands.stack(console.last_drawn.residents(from)).first_where(one => one.replica.name == name)

  // An Undo may have taken that machine away.
  there = try tank_box(console.last_drawn.machines[from].name)
  offset(there, here, layer.band.left_middle() - middle)
}

fn tank_box(machine: Str) -> Rect? { page.rect("[data-machine={machine}] .tank") }

fn offset(there: Rect, here: Rect, drop: F64) -> Flight {
  scale = F64(bands.width) / here.width
  Flight { x: (there.x - here.x) * scale, y: (there.y - here.y) * scale + drop }
}
