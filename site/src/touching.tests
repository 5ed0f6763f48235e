// A press on a copy that doesn't drag it anywhere.
import random
import test_tabs { BrowserTab, css, open_blank_tab, wait }
import ./reading { band, copies_on, cost, events }

with test_tabs

fn open_touch_screen(width: Int, height: Int) -> BrowserTab {
  tab = open_blank_tab()
  tab.add_touch_screen()
  tab.set_reduced_motion(true)
  tab.resize(width, height)
  tab.visit("/")
  tab
}

fn put_finger_on(tab: BrowserTab, name: Str) {
  tab.finger_down(css(".copy[aria-label={name}] .name"), 10.0, 5.0)
}

fn slow_tap(tab: BrowserTab, name: Str) {
  put_finger_on(tab, name)
  wait(300ms)
  tab.finger_up()
  wait(1s)
}

fn picked(tab: BrowserTab) -> List<Text> { tab.texts(css(".copy[aria-pressed=true] .name")) }

test "a slow tap on an upright tablet doesn't accept the quote" {
  tab = open_touch_screen(800, 1280)
  tab.tap(band("cache-1"))
  wait(1s)
  slow_tap(tab, "reports-1")
  expect cost(tab) == "$3,960" and events(tab) == []
  expect picked(tab) == ["reports-1"]
}

test "a slow tap on an upright tablet doesn't move the copy" {
  tab = open_touch_screen(800, 1280)
  slow_tap(tab, "api-1")
  expect cost(tab) == "$3,960" and events(tab) == []
  expect picked(tab) == ["api-1"]
}

test "a finger that rests on a copy can then drag it" {
  tab = open_touch_screen(800, 1280)
  put_finger_on(tab, "cache-1")
  wait(300ms)
  tab.finger_move(css("[data-machine=A3] h3"), 5.0, 5.0)
  tab.finger_up()
  expect events(tab) == ["You put cache-1 on A3."] and copies_on(tab, "A3").has("cache-1")
}

// Presses a target, and lets go `wobble` pixels from the same place in the window.
fn press(tab: BrowserTab, target: Str, time: Duration, wobble: F64, is_mouse: Bool = false) {
  if is_mouse {
    tab.point_at(target, 10.0, 5.0)
    tab.pointer_down()
  } else {
    tab.finger_down(target, 10.0, 5.0)
  }

  pressed = tab.bounding_box(target)
  wait(time)
  if wobble > 0.0 {
    page = tab.bounding_box(css("html"))
    (x, y) = (pressed.x + 10.0 + wobble - page.x, pressed.y + 5.0 - page.y)
    if is_mouse { tab.point_at(css("html"), x, y) } else { tab.finger_move(css("html"), x, y) }
  }

  if is_mouse { tab.pointer_up() } else { tab.finger_up() }
  wait(600ms)
}

test "no press on a copy that ends where it began changes the cluster or the bill" {
  set_time_limit(5m)
  var rng = random.new(1)
  for (width, height) in [
    (390, 800), (768, 1024), (800, 1280), (820, 1180), (1024, 768), (1440, 900),
  ] {
    tab = open_touch_screen(width, height)
    names = tab.texts(css(".copy .name"))
    for round in 0..15 {
      tab.scroll_by(css("html"), 0.0, -5000.0)
      tab.scroll_by(css("html"), 0.0, F64(rng.below(3) * rng.below(150)))
      name = if round % 5 == 4 { "analytics-1" } else { names[rng.below(names.size / 2)] }
      target = if name == "analytics-1" {
        "Explain {name}"
      } else {
        css(".copy[aria-label={name}] .name")
      }

      press(
        tab,
        target,
        [100ms, 300ms, 3s][rng.below(3)],
        [0.0, 8.0][rng.below(2)],
        is_mouse: rng.chance(0.3),
      )
      expect (width, name, events(tab), cost(tab)) == (width, name, [], "$3,960")
      expect picked(tab).all(one => one == name)
      if rng.chance(0.5) { tab.press("escape") }
    }

    tab.close()
  }
}

test "a quick tap on a copy presses nothing else that a step brings under the finger" {
  set_time_limit(3m)
  for name in ["ledger-1", "web-1", "encoder-1", "reports-1", "search-1", "api-1", "backup-1"] {
    tab = open_touch_screen(800, 1280)
    tab.click("Make these moves")

    // The plan's card goes with its third step, and the board then rises.
    wait(2050ms)
    board = tab.bounding_box(css(".board"))
    press(tab, css(".copy[aria-label={name}] .name"), 100ms, 0.0)
    expect tab.bounding_box(css(".board")).y < board.y - 100.0
    expect (name, events(tab).last()) == (name, "analytics-1 started on A1.")
    expect picked(tab).all(one => one == name)
    tab.close()
  }
}

test "a slow tap leaves the clock running, and the next tap or key works" {
  tab = open_touch_screen(800, 1280)
  tab.tap("Make these moves")
  slow_tap(tab, "api-1")
  tab.tap(band("web-1"))
  expect picked(tab) == ["web-1"]
  wait(5s)
  expect events(tab).last() == "analytics-1 started on A1."

  put_finger_on(tab, "api-1")
  wait(300ms)
  tab.cancel_touch()
  tab.press_in("Pause", "enter")
  expect tab.is_visible("Resume")
}

test "a slow tap on a copy that only a preview has there buys nothing" {
  for height in [1100, 1280] {
    tab = open_touch_screen(800, height)
    tab.tap("Preview")
    wait(1s)
    slow_tap(tab, "analytics-1")
    expect cost(tab) == "$3,960" and events(tab) == []
    tab.close()
  }
}

test "a second finger doesn't turn a slow tap into a drag" {
  tab = open_touch_screen(800, 1280)
  put_finger_on(tab, "api-1")
  wait(300ms)
  tab.finger_down(css(".copy[aria-label=web-1] .name"), 10.0, 5.0, finger: 2)
  tab.finger_up(finger: 2)
  tab.finger_up()
  wait(1s)
  expect cost(tab) == "$3,960" and events(tab) == []
}
