// Dragging a copy to another machine. Any element that has a copy's name as its `data-copy` can be
// dragged.
import browser
import page { Rect }
import extra/sortable/dragging { Point }
import widgets/toasts
import ../console
import ../rules/refusals
import ./click_guard
import ./colors { Swatch }
import ./presses { Press }
import ./verdict

// The latest press on a copy.
var press: Press? = none

pub live drag = dragging.drag<Text>(
  on.lift: lift(value),
  on.follow: aim(),
  on.drop: put_down(),
  on.cancel: let_go(),
)

// The machine under the copy that's being carried.
pub var target: Int? = none

task cancel_on_escape {
  run while @drag.is_lifted

  await Window.wait_for_key("Escape")
  @drag.stop()
  let_go()
}

task follow_wheel {
  run while @drag.is_lifted

  await Window.wait_for(["wheel"])
  if edit @press is some(press) { press.has_turned_wheel = true }
}

// A new press may click anything, unless it's a second finger, or `begin` finds that it's on a
// copy.
pub fn guard_clicks() {
  window.on_pointerdown(
    _ => if not @drag.is_pressed { click_guard.allow(:anything) },
    capture: true,
  )
  click_guard.start()
}

// The page calls this for every press. One on a copy may only click that copy, and not once it's
// lifted.
pub fn begin(event: PointerEvent) {
  name = click_guard.copy_under(browser.event_of(event.handle) else return) else return
  if not @drag.begin(name, event.handle) { return }
  @press = Press { start: Point { x: event.client_x, y: event.client_y } }
  click_guard.allow(:only_copy(name))
}

fn is_tap() -> Bool { @press is some(press) and press.is_tap(@drag.pointer) }

fn lift(name: Str) {
  click_guard.allow(:nothing)
  console.select(name)
  console.hold_clock(true)
}

fn aim() {
  @target = none
  if is_tap() { return }

  (x, y) = (@drag.pointer.x, @drag.pointer.y)
  @target = console.cluster.owned_hosts().first_where(
    host => machine_box(host) is some(box)
      and box.x <= x < box.x + box.width
      and box.y <= y < box.y + box.height
  )
}

fn machine_box(host: Int) -> Rect? { page.rect("[data-machine={console.name_of(host)}]") }

fn put_down() {
  aim()

  // That was only a slow tap, so the copy stays picked.
  if is_tap() { return console.hold_clock(false) }

  if @target is some(host) { offer_to(host) }
  let_go()
}

fn offer_to(host: Int) {
  replica = console.selected else return
  if replica.host == host { return }

  reasons = refusals.refusals(console.cluster, replica, host).map(verdict.describe)
  if reasons.is_empty() {
    console.run(:move(replica.name, host))
  } else {
    toasts.show("{console.name_of(host)} refused {replica.name}. {reasons.join(". ")}.")
  }
}

fn let_go() {
  @target = none
  console.deselect()
  console.hold_clock(false)
}

// The label that follows the pointer.
pub view Carried() {
  if @drag.is_lifted and console.selected is some(replica) {
    <div class="carried panel" style.left="{@drag.pointer.x}px" style.top="{@drag.pointer.y}px">
      <Swatch workload={replica.workload}/>{replica.name}
    </div>
  }
}
