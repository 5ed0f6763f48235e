// Telling a tap on a copy from a drag.
import extra/sortable/dragging { Point }

// A press that ends within this many pixels of its start isn't a drag, since a finger wobbles.
const wobble = 16.0

// `start` is where in the window the press began.
pub data Press { start: Point, has_turned_wheel: Bool = false }

// The wheel can carry a copy to another machine while the pointer stays put.
pub fn Press.is_tap(self, pointer: Point) -> Bool {
  not @has_turned_wheel and (pointer.x - @start.x).hypot(pointer.y - @start.y) <= wobble
}
