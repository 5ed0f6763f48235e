// A press on a copy that doesn't drag it anywhere.
import test_tabs { BrowserTab, css, open_blank_tab, wait }
import ./reading { band, copies_on, cost, events }

with test_tabs

fn open_touch_screen(width: Int, height: Int) -> BrowserTab {
  tab = open_blank_tab()
  tab.add_touch_screen()
  tab.set_reduced_motion(true)
  tab.resize(width, height)
  tab.visit("/")
  tab
}

fn put_finger_on(tab: BrowserTab, name: Str) {
  tab.finger_down(css(".copy[aria-label={name}] .name"), 10.0, 5.0)
}

fn slow_tap(tab: BrowserTab, name: Str) {
  put_finger_on(tab, name)
  wait(300ms)
  tab.finger_up()
  wait(1s)
}

fn picked(tab: BrowserTab) -> List<Text> { tab.texts(css(".copy[aria-pressed=true] .name")) }

test "a slow tap on an upright tablet doesn't accept the quote" {
  tab = open_touch_screen(800, 1280)
  tab.tap(band("cache-1"))
  wait(1s)
  slow_tap(tab, "reports-1")
  expect cost(tab) == "$3,960" and events(tab) == []
  expect picked(tab) == ["reports-1"]
}

test "a slow tap on an upright tablet doesn't move the copy" {
  tab = open_touch_screen(800, 1280)
  slow_tap(tab, "api-1")
  expect cost(tab) == "$3,960" and events(tab) == []
  expect picked(tab) == ["api-1"]
}

test "a finger that rests on a copy can then drag it" {
  tab = open_touch_screen(800, 1280)
  put_finger_on(tab, "cache-1")
  wait(300ms)
  tab.finger_move(css("[data-machine=A3] h3"), 5.0, 5.0)
  tab.finger_up()
  expect events(tab) == ["You put cache-1 on A3."] and copies_on(tab, "A3").has("cache-1")
}
