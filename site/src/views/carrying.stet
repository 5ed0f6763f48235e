// Dragging a copy to another machine.
import page { Rect }
import extra/sortable/dragging
import widgets/toasts
import ../console
import ../rules/refusals
import ./colors { Swatch }
import ./verdict

pub live drag = dragging.drag<Text>(
  on.lift: lift(value),
  on.follow: aim(),
  on.drop: put_down(),
  on.cancel: let_go(),
)

// The machine under the copy that's being carried.
pub var target: Int? = none

task cancel_on_escape {
  run while @drag.is_lifted

  await Window.wait_for_key("Escape")
  @drag.stop()
  let_go()
}

fn lift(name: Str) {
  console.select(name)
  console.hold_clock(true)
}

fn aim() {
  (x, y) = (@drag.pointer.x, @drag.pointer.y)
  @target = console.cluster.owned_hosts().first_where(
    host => machine_box(host) is some(box)
      and box.x <= x < box.x + box.width
      and box.y <= y < box.y + box.height
  )
}

pub fn machine_box(host: Int) -> Rect? { page.rect("[data-machine={console.name_of(host)}]") }

fn put_down() {
  aim()
  if @target is some(host) { offer_to(host) }
  let_go()
}

fn offer_to(host: Int) {
  replica = console.selected else return
  if replica.host == host { return }

  reasons = refusals.refusals(console.cluster, replica, host).map(verdict.describe)
  if reasons.is_empty() {
    console.run(:move(replica.name, host))
  } else {
    toasts.show("{console.name_of(host)} refused {replica.name}. {reasons.join(". ")}.")
  }
}

fn let_go() {
  @target = none
  console.deselect()
  console.hold_clock(false)
}

// The label that follows the pointer.
pub view Carried() {
  if @drag.is_lifted and console.selected is some(replica) {
    <div class="carried panel" style.left="{@drag.pointer.x}px" style.top="{@drag.pointer.y}px">
      <Swatch workload={replica.workload}/>{replica.name}
    </div>
  }
}
