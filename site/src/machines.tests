import test_tabs { BrowserTab, css, open_tab, wait }
import ./acting { add_machine, choose_scenario, deploy, open_page, open_scenario }
import ./reading { band, copies_on, cost, events, machines_in, on_machine, verdict_of }

with test_tabs

fn zone_notes(tab: BrowserTab) -> List<Text> { tab.texts(css(".adding p")) }

test "each size is offered with its cores, memory and price" {
  tab = open_page()
  expect tab.texts(css(".bill")) == ["$3,960 a month for 12 machines"]
  tab.click("Add a machine to Zone C")
  expect tab.texts(css("[role=menuitem]")) == [
    "Small 4 cores and 16 GiB $120 a month",
    "Memory 8 cores and 48 GiB $280 a month",
    "Compute 12 cores and 32 GiB $320 a month",
    "Large 12 cores and 48 GiB $360 a month",
  ]
}

test "a new machine takes its zone's next number, and works like any other" {
  tab = open_page()
  add_machine(tab, "Small", "B")
  wait(5s)
  expect verdict_of(tab, "B5")[..2] == ["2 cores short", "14 GiB short"]
  add_machine(tab, "Compute", "B")
  wait(5s)
  expect copies_on(tab, "B6") == ["analytics-1"] and cost(tab) == "$4,400"
  expect events(tab)[1..]
    == ["You added a Compute machine to Zone B.", "analytics-1 started on B6."]
  expect zone_notes(tab) == ["Zone B has 6 machines, and can take no more."]
  expect not tab.is_visible("Add a machine to Zone B")
}

test "a zone that's down is still on the bill, and takes no machine" {
  tab = open_scenario("A zone goes dark")
  expect cost(tab) == "$3,960" and not tab.is_visible("Add a machine to Zone B")
  expect zone_notes(tab) == ["No machine can be added while Zone B is down."]
}

// Motion is on here, since a band flies in from the machine that it was last drawn on.
test "an Undo or a new scenario takes a machine away, even from under a copy" {
  tab = open_tab("/")
  choose_scenario(tab, "A machine to repair")
  add_machine(tab, "Small", "A")
  wait(5s)
  expect copies_on(tab, "A5") == ["ledger-1"]
  choose_scenario(tab, "A third idle")
  expect machines_in(tab, "A") == ["A1", "A2", "A3", "A4"] and tab.is_visible(band("ledger-1"))

  for _ in 0..2 { tab.click("Undo") }
  expect cost(tab) == "$3,960" and copies_on(tab, "A1").has("ledger-1")
}

test "undoing an addition frees the machine's number, and takes it out of the activity" {
  tab = open_page()
  add_machine(tab, "Small", "B")
  wait(5s)
  tab.click("Undo")
  add_machine(tab, "Large", "B")
  wait(5s)
  expect machines_in(tab, "B") == ["B1", "B2", "B3", "B4", "B5"] and cost(tab) == "$4,320"
  expect copies_on(tab, "B5") == ["analytics-1"]
  expect events(tab) == ["You added a Large machine to Zone B.", "analytics-1 started on B5."]
}

test "an empty machine retires at once, and its number isn't used again" {
  tab = open_page()
  for size in ["Small", "Compute"] { add_machine(tab, size, "B") }
  wait(5s)
  tab.click("Retire B5")
  expect cost(tab) == "$4,280" and events(tab).last() == "B5 is now retired, and off the bill."
  add_machine(tab, "Large", "B")
  expect machines_in(tab, "B") == ["B1", "B2", "B3", "B4", "B6", "B7"]
  tab.click("Retire B7")
  add_machine(tab, "Large", "B")
  expect machines_in(tab, "B").last() == "B8"
}

test "a machine in a zone that's down retires at once, and doesn't come back with the zone" {
  tab = open_scenario("A zone goes dark")
  wait(1m)
  tab.click("Retire B1")
  expect machines_in(tab, "B") == ["B2", "B3", "B4"] and cost(tab) == "$3,600"
  tab.click("Restore Zone B")
  wait(1m)
  expect machines_in(tab, "B") == ["B2", "B3", "B4"] and cost(tab) == "$3,600"
}

fn with_a3_retiring() -> BrowserTab {
  tab = open_page()
  tab.click("Delete analytics")
  tab.click("Retire A3")
  wait(5s)
  tab
}

test "a retiring machine stays on the bill while a copy runs there, and an outage finishes it" {
  tab = with_a3_retiring()
  expect events(tab)[2..] == ["web-2 moved from A3 to A4.", "crawler-1 moved from A3 to A2."]
  expect copies_on(tab, "A3") == ["search-1"] and cost(tab) == "$3,960"
  expect on_machine(tab, "A3", ".drain-state") == ["Retiring"]

  tab.click("Fail Zone A")
  expect tab.texts(css(".bill")) == ["$3,680 a month for 11 machines"]
  tab.click("Restore Zone A")
  wait(30s)
  expect machines_in(tab, "A") == ["A1", "A2", "A4"] and cost(tab) == "$3,680"
  expect events(tab)[2] == "web-2 moved from A3 to A4."
}

test "reopening a machine cancels its retirement" {
  tab = with_a3_retiring()
  tab.click("Reopen A3")
  expect on_machine(tab, "A3", ".drain-state") == []
  tab.click("Fail Zone A")
  expect machines_in(tab, "A").has("A3") and cost(tab) == "$3,960"
}

test "a double click retires one machine, and one Undo brings it back" {
  tab = open_scenario("An empty cluster")
  start = tab.texts(css("main"))
  tab.double_click("Retire A1")
  expect machines_in(tab, "A") == ["A2", "A3", "A4"]
  tab.click("Undo")
  expect tab.texts(css("main")) == start
}

test "a zone's last machine can be emptied but not retired, and a puzzle has the usual twelve" {
  tab = open_scenario("An empty cluster")
  for machine in ["A1", "A2", "A3"] { tab.click("Retire {machine}") }
  expect cost(tab) == "$3,000" and tab.is_disabled("Retire A4")
  expect tab.texts(css(".machine:has(.kept) :is(h3, .kept)"))
    == ["A4", "It can’t be retired, since each zone keeps one machine that isn’t retiring."]
  tab.click("Empty A4")
  expect on_machine(tab, "A4", ".drain-state") == ["Emptied"] and cost(tab) == "$3,000"
  expect tab.count(css(".retire, .adding button")) == 9 + 3

  choose_scenario(tab, "A new puzzle")
  expect tab.count(css(".machine")) == 12 and tab.count(css(".retire, .adding button")) == 0
  expect zone_notes(tab)[0] == "A puzzle’s machines can’t be added to or retired."
}

fn expect_readable(tab: BrowserTab, machines: Int) {
  expect tab.count(css(".machine")) == machines
  for width in [360, 768, 1024, 1221, 1440] {
    tab.resize(width, 800)
    expect not tab.overflows_horizontally(css("html"))
    for name in machines_in(tab, "A") {
      expect not tab.overflows_horizontally(css("[data-machine={name}] header"))
    }
  }
}

test "the board fits a phone, a tablet and a laptop with 3 machines, and with 18" {
  set_time_limit(2m)
  tab = open_scenario("An empty cluster")
  for zone in ["A", "B", "C"] {
    for number in 1..=3 { tab.click("Retire {zone}{number}") }
  }

  expect_readable(tab, 3)
  for zone in ["A", "B", "C"] {
    for size in ["Small", "Memory", "Compute", "Large", "Small"] { add_machine(tab, size, zone) }
  }

  tab.click("Retire A9")
  add_machine(tab, "Small", "A")
  tab.click("Empty A4")
  deploy(tab, 9, 12, 48)
  expect_readable(tab, 18)
}
