import test_tabs { css, open_tab, wait }
import ./acting { open_page }
import ./reading { band, copies_on, events }

with test_tabs

fn machine(name: Str) -> Text { css("[data-machine={name}] h3") }

test "room that's made by hand goes to the waiting copy" {
  tab = open_page()
  tab.press_in(band("checkout-1"), "enter")
  tab.click("Put it here, on A2")
  tab.press_in(band("cache-1"), "space")
  tab.click("Put it here, on B3")
  wait(1s)
  expect events(tab)
    == ["You put checkout-1 on A2.", "You put cache-1 on B3.", "analytics-1 started on A1."]
}

test "a dragged copy moves if it fits, and otherwise the machine says why not" {
  tab = open_page()
  tab.resize(1440, 900)
  tab.drag(band("search-1"), machine("A2"))
  expect tab.is_visible("A2 refused search-1. 6 GiB short.") and events(tab) == []
  tab.drag(band("api-1"), machine("C4"))
  expect copies_on(tab, "C4") == ["checkout-3", "ledger-3", "api-1", "cache-4", "crawler-3"]
}

test "a waiting copy can be dragged from the queue" {
  tab = open_page()
  tab.resize(1440, 900)
  tab.click("Pause")
  tab.click("Add a copy of crawler")
  tab.drag("Explain crawler-4", machine("A2"))
  expect events(tab).last() == "You put crawler-4 on A2."
}

test "a drag holds the clock, and Escape drops it and lets the clock run" {
  tab = open_page()
  tab.resize(1440, 900)
  tab.click("Empty B1")
  tab.hover(band("api-1"))
  tab.pointer_down()
  tab.point_at(machine("C4"), 2.0, 2.0)
  wait(5s)
  expect tab.count(css(".carried")) == 1 and copies_on(tab, "B1").size == 4

  tab.press("escape")
  tab.pointer_up()
  wait(5s)
  expect tab.count(css(".carried")) == 0 and copies_on(tab, "B1") == []
  expect copies_on(tab, "A4").has("api-1")
}

test "a copy can't be put into room that only a preview has" {
  tab = open_page()
  tab.click(css(".plan li:nth-child(2) button"))
  expect tab.is_visible("Would have room") and not tab.is_visible("Put it here")
}

test "a copy that moves flies in from its old machine" {
  tab = open_tab("/")
  tab.resize(1440, 900)
  expect tab.count(css(".flying")) == 0
  tab.press_in(band("cache-1"), "enter")
  tab.click("Put it here, on A3")

  // A1 is straight above A3.
  style = tab.attribute(band("cache-1"), "style") else ""
  expect style.contains("--from-x: 0px") and style.contains("--from-y: -")
}

test "the wheel can carry a copy to another machine while the pointer stays put" {
  tab = open_page()
  tab.resize(1100, 800)
  tab.point_at(css(".copy[aria-label=web-1] .name"), 2.0, 2.0)
  tab.pointer_down()
  tab.point_at(css(".copy[aria-label=web-1] .name"), 10.0, 2.0)
  distance = tab.bounding_box(machine("B2")).y - tab.bounding_box(machine("A2")).y
  tab.scroll_by(css(".copy[aria-label=web-1] .name"), 0.0, distance)
  tab.pointer_up()
  expect events(tab) == ["You put web-1 on B2."]
}
