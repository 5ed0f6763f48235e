import test_tabs { BrowserTab, css, open_tab, wait }
import ./reading {
  add_machine, band, choose_scenario, copies_on, cost, events, machines_in, open_page,
  open_scenario, verdict_of,
}

with test_tabs

fn zone_notes(tab: BrowserTab) -> List<Text> { tab.texts(css(".adding p")) }

test "each size is offered with its cores, memory and price" {
  tab = open_page()
  expect tab.texts(css(".bill")) == ["$3,960 a month for 12 machines"]
  tab.click("Add a machine to Zone C")
  expect tab.texts(css("[role=menuitem]")) == [
    "Small 4 cores and 16 GiB $120 a month",
    "Memory 8 cores and 48 GiB $280 a month",
    "Compute 12 cores and 32 GiB $320 a month",
    "Large 12 cores and 48 GiB $360 a month",
  ]
}

test "a new machine takes its zone's next number, and works like any other" {
  tab = open_page()
  add_machine(tab, "Small", "B")
  wait(5s)
  expect verdict_of(tab, "B5")[..2] == ["2 cores short", "14 GiB short"]
  add_machine(tab, "Compute", "B")
  wait(5s)
  expect copies_on(tab, "B6") == ["analytics-1"] and cost(tab) == "$4,400"
  expect events(tab)[1..]
    == ["You added a Compute machine to Zone B.", "analytics-1 started on B6."]
  expect zone_notes(tab) == ["Zone B has 6 machines, and can take no more."]
  expect not tab.is_visible("Add a machine to Zone B")
}

test "a zone that's down is still on the bill, and takes no machine" {
  tab = open_scenario("A zone goes dark")
  expect cost(tab) == "$3,960" and not tab.is_visible("Add a machine to Zone B")
  expect zone_notes(tab) == ["No machine can be added while Zone B is down."]
}

// Motion is on here, since a band flies in from the machine that it was last drawn on.
test "an Undo or a new scenario takes a machine away, even from under a copy" {
  tab = open_tab("/")
  choose_scenario(tab, "A machine to repair")
  add_machine(tab, "Small", "A")
  wait(5s)
  expect copies_on(tab, "A5") == ["ledger-1"]
  choose_scenario(tab, "A third idle")
  expect machines_in(tab, "A") == ["A1", "A2", "A3", "A4"] and tab.is_visible(band("ledger-1"))

  for _ in 0..2 { tab.click("Undo") }
  expect cost(tab) == "$3,960" and copies_on(tab, "A1").has("ledger-1")
}
