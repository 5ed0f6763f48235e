// Dragging a copy to another machine, and telling that from a tap.
import browser
import page { Rect }
import extra/sortable/dragging { Point }
import widgets/toasts
import ../console
import ../rules/refusals
import ./colors { Swatch }
import ./verdict

// A press that ends within this many pixels of its start isn't a drag, since a finger wobbles.
const wobble = 16.0

// Where in the window the press began. It's none once she has turned the wheel to carry the copy.
var start: Point? = none

// What the click that ends the latest press is allowed to reach.
type Reach = anything | only_copy(name: Text) | nothing
var reach = Reach.anything

pub live drag = dragging.drag<Text>(
  on.lift: lift(value),
  on.follow: aim(),
  on.drop: put_down(),
  on.cancel: let_go(),
)

// The machine under the copy that's being carried.
pub var target: Int? = none

task cancel_on_escape {
  run while @drag.is_lifted

  await Window.wait_for_key("Escape")
  @drag.stop()
  let_go()
}

task follow_wheel {
  run while @drag.is_lifted

  await Window.wait_for(["wheel"])
  @start = none
}

// The page can shift under a finger, when a copy is lifted or the clock steps, and the browser then
// clicks whatever is there. So a press on a copy may only click that copy, and not once it's
// lifted.
pub fn guard_clicks() {
  window.on_pointerdown(_ => if not @drag.is_pressed { @reach = :anything }, capture: true)
  window.on_click(click => screen(click), capture: true)
}

fn screen(click: browser.PointerEvent) {
  // A click that comes from the keyboard has no press.
  if click.detail == 0 { return }

  is_allowed = match replace(edit @reach, :anything) {
    :anything => true
    :only_copy(name) => click.target_element?.closest("[data-copy='{name}']") is not none
    :nothing => false
  }

  if not is_allowed {
    click.prevent_default()
    click.stop_immediate_propagation()
  }
}

// The element that calls this has to have the copy's name as its `data-copy`.
pub fn begin(name: Str, event: PointerEvent) {
  if not @drag.begin(name, event.handle) { return }
  @start = Point { x: event.client_x, y: event.client_y }
  @reach = :only_copy(name)
}

fn is_where_it_began() -> Bool {
  @start is some(start) and (@drag.pointer.x - start.x).hypot(@drag.pointer.y - start.y) <= wobble
}

fn lift(name: Str) {
  @reach = :nothing
  console.select(name)
  console.hold_clock(true)
}

fn aim() {
  @target = none
  if is_where_it_began() { return }

  (x, y) = (@drag.pointer.x, @drag.pointer.y)
  @target = console.cluster.owned_hosts().first_where(
    host => machine_box(host) is some(box)
      and box.x <= x < box.x + box.width
      and box.y <= y < box.y + box.height
  )
}

pub fn machine_box(host: Int) -> Rect? { page.rect("[data-machine={console.name_of(host)}]") }

fn put_down() {
  aim()

  // That was only a slow tap, so the copy stays picked.
  if is_where_it_began() { return console.hold_clock(false) }

  if @target is some(host) { offer_to(host) }
  let_go()
}

fn offer_to(host: Int) {
  replica = console.selected else return
  if replica.host == host { return }

  reasons = refusals.refusals(console.cluster, replica, host).map(verdict.describe)
  if reasons.is_empty() {
    console.run(:move(replica.name, host))
  } else {
    toasts.show("{console.name_of(host)} refused {replica.name}. {reasons.join(". ")}.")
  }
}

fn let_go() {
  @target = none
  console.deselect()
  console.hold_clock(false)
}

// The label that follows the pointer.
pub view Carried() {
  if @drag.is_lifted and console.selected is some(replica) {
    <div class="carried panel" style.left="{@drag.pointer.x}px" style.top="{@drag.pointer.y}px">
      <Swatch workload={replica.workload}/>{replica.name}
    </div>
  }
}
