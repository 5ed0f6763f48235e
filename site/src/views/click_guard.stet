// The page can shift under a finger, when a copy is lifted or the clock steps, and the browser then
// clicks whatever is there. So this sees every click first, and stops those that have gone astray.
import browser

// What the click that ends the latest press is allowed to reach.
pub type Reach = anything | only_copy(name: Text) | nothing
var reach = Reach.anything

pub fn start() {
  window.on_click(click => stop_if_astray(click), capture: true)
}

pub fn allow(reach: Reach) { @reach = reach }

// An element stands for a copy if it has the copy's name as its `data-copy`.
pub fn copy_under(event: browser.Event) -> Text? {
  element = try event.target_element?.closest("[data-copy]")
  element.get_attribute("data-copy")
}

fn stop_if_astray(click: browser.PointerEvent) {
  // A click that comes from the keyboard has no press.
  if click.detail == 0 { return }

  is_allowed = match replace(edit @reach, :anything) {
    :anything => true
    :only_copy(name) => copy_under(click) == name
    :nothing => false
  }

  if not is_allowed {
    click.prevent_default()
    click.stop_immediate_propagation()
  }
}
