// A workload's color. Its priority sets the family, and its name a shade within that.
import ../rules/model { Priority, Workload }

table first_hue(priority: Priority) -> Int {
  :urgent   => 46
  :standard => 222
  :batch    => 118
}

table hue_step(priority: Priority) -> Int {
  :urgent   => 9
  :standard => 15
  :batch    => 9
}

pub fn hue(workload: Workload) -> Int {
  var shade = 0
  for byte in workload.name.bytes { shade = (shade * 5 + byte) % 7 }
  first_hue(workload.priority) + shade * hue_step(workload.priority)
}

pub fn middle_hue(priority: Priority) -> Int { first_hue(priority) + 3 * hue_step(priority) }

pub view Swatch(workload: Workload) {
  <span class="swatch" style.--hue={hue(workload)}></span>
}
