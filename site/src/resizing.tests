import test_tabs { BrowserTab, css, wait }
import ./acting { choose_size, open_page, open_scenario }
import ./reading { band, copies_on, events, facts, on_machine, quote, row_of, verdict_of, waiting }

with test_tabs

// Resizes a workload, and lets the scheduler finish unless it's paused.
fn resize(tab: BrowserTab, name: Str, cores: Int, gib: Int) {
  tab.click("Resize {name}")
  choose_size(tab, cores, gib)
  tab.click("Resize")
  wait(5s)
}

fn machines_with(tab: BrowserTab, workload: Str) -> List<Text> {
  tab.texts(css(".machine:has(.copy[aria-label^={workload}-]) h3"))
}

// The GiB that are written on a workload's bands, in the board's order.
fn gib_of(tab: BrowserTab, workload: Str) -> List<Text> {
  tab.texts(css(".copy[aria-label^={workload}-] .gib"))
}

test "a waiting copy starts once it asks for less, and one Undo has it waiting again" {
  tab = open_page()
  expect tab.count(css(".plan, .quote")) == 2
  resize(tab, "analytics", 6, 12)
  expect events(tab) == [
    "You resized analytics from 6 cores and 30 GiB to 6 cores and 12 GiB.",
    "analytics-1 started on A1.",
  ]
  expect tab.count(css(".plan, .quote")) == 0
  expect row_of(tab, "analytics") == ["analytics", "Standard", "6", "12", "A", "1 of 1"]

  tab.click("Undo")
  expect row_of(tab, "analytics") == ["analytics", "Standard", "6", "30", "", "0 of 1"]
  expect facts(tab)[..2] == ["6 cores", "30 GiB"] and tab.is_disabled("Undo")
}

test "the reasons and the quote go by a waiting copy's new size" {
  tab = open_page()
  resize(tab, "analytics", 10, 30)
  expect waiting(tab) == ["analytics-1"]
  expect verdict_of(tab, "A1")[..2] == ["4 cores short", "18 GiB short"]
  expect quote(tab)
    == ["1 new machine, at $320 more a month", "A5: Compute, in Zone A", "For analytics-1"]
}

test "running copies shrink where they are, and the scheduler uses the room" {
  tab = open_page()
  resize(tab, "search", 1, 14)
  expect machines_with(tab, "search") == ["A3", "B3", "C2"]
  expect events(tab) == [
    "You resized search from 4 cores and 14 GiB to 1 core and 14 GiB.",
    "analytics-1 started on B3.",
  ]
}

test "running copies grow where they are, and a later copy has the new size" {
  tab = open_page()
  resize(tab, "crawler", 2, 6)
  expect machines_with(tab, "crawler") == ["A3", "B3", "C4"]
  expect on_machine(tab, "B3", ".free p") == ["2 of 8 cores free", "28 of 48 GiB free"]
  expect tab.texts(css(".meters p")) == ["41 of 132 cores free", "170 of 528 GiB free"]

  tab.click("Add a copy of crawler")
  wait(5s)
  tab.press_in(band("crawler-4"), "enter")
  expect facts(tab) == ["2 cores", "6 GiB", "Batch priority"]
}

fn with_three_gib_leaked() -> BrowserTab {
  tab = open_page()
  tab.click("Pause")
  tab.press_in(band("cache-2"), "enter")
  tab.click("Make it leak memory")
  for _ in 0..3 { tab.click("Step") }
  tab
}

test "a copy keeps what it has leaked on top of the new size, and goes on leaking" {
  tab = with_three_gib_leaked()
  expect gib_of(tab, "cache") == ["14", "17", "14", "14"]
  resize(tab, "cache", 1, 10)
  expect gib_of(tab, "cache") == ["10", "13", "10", "10"]
  tab.click("Step")
  expect gib_of(tab, "cache") == ["10", "14", "10", "10"]
  tab.click("Fix cache-2")
  expect gib_of(tab, "cache") == ["10", "10", "10", "10"]
}

test "the last copy on a machine to repair leaves once it's small enough, without stopping" {
  tab = open_scenario("A machine to repair")
  wait(5s)
  expect copies_on(tab, "A1") == ["ledger-1"] and tab.count(css(".quote")) == 1
  earlier = events(tab).size
  resize(tab, "ledger", 3, 8)
  expect events(tab)[earlier..] == [
    "You resized ledger from 3 cores and 16 GiB to 3 cores and 8 GiB.",
    "ledger-1 moved from A1 to A2.",
    "A1 is now empty.",
  ]
  expect tab.count(css(".quote")) == 0
  expect row_of(tab, "ledger") == ["ledger", "Urgent", "3", "8", "A B C Stays apart", "3 of 3"]
}

test "the present size leaves a plan running, and a new one ends it" {
  tab = open_page()
  tab.click("Pause")
  tab.click("Make these moves")
  tab.click("Step")
  earlier = events(tab)
  resize(tab, "queue", 2, 8)
  expect events(tab) == earlier and tab.count(css(".step.done")) == 1

  resize(tab, "queue", 2, 7)
  expect events(tab)[earlier.size..] == [
    "You resized queue from 2 cores and 8 GiB to 2 cores and 7 GiB.",
    "The rest of the plan was dropped, since the cluster changed.",
  ]
  expect tab.count(css(".step.done")) == 0
  expect copies_on(tab, "A3").has("cache-1") and copies_on(tab, "A1").has("checkout-1")
}

test "a puzzle offers no resizing" {
  resize_buttons = css("[aria-label^=Resize]")
  expect open_page().count(resize_buttons) == 12
  tab = open_scenario("A new puzzle")
  expect tab.is_visible("Delete guest") and tab.count(resize_buttons) == 0
}

fn shortfalls(tab: BrowserTab) -> List<Text> { tab.texts(css("dialog li")) }

test "a size that would overfill a machine is refused, with what each one lacks" {
  tab = open_page()
  tab.click("Resize search")

  // A3, B3 and C2 have 1, 3 and 6 cores free, and 26, 30 and 4 GiB.
  choose_size(tab, 8, 41)
  expect shortfalls(tab) == [
    "A3 would be 3 cores and 1 GiB short.",
    "B3 would be 1 core short.",
    "C2 would be 23 GiB short.",
  ]
  tab.press("enter")
  expect tab.is_disabled("Resize") and events(tab) == []

  choose_size(tab, 5, 18)
  expect shortfalls(tab) == []
  tab.click("Resize")
  expect row_of(tab, "search") == ["search", "Standard", "5", "18", "A B C", "3 of 3"]
}

test "a refused size leaves a plan running" {
  tab = open_page()
  tab.click("Pause")
  tab.click("Make these moves")
  tab.click("Step")
  tab.click("Resize search")
  choose_size(tab, 8, 14)
  expect shortfalls(tab) == ["A3 would be 4 cores short.", "B3 would be 1 core short."]
  tab.press("enter")
  tab.click("Cancel")
  expect tab.texts(css(".plan .primary")) == ["Paused"]
  tab.click("Resume")
  expect tab.texts(css(".plan .primary")) == ["Moving…"]
  wait(5s)
  expect events(tab) == [
    "You began making room for analytics-1.",
    "cache-1 moved from A1 to A3.",
    "checkout-1 moved from A1 to A2.",
    "analytics-1 started on A1.",
  ]
}

test "the form starts from the present size each time, and has a new workload's ranges" {
  tab = open_page()
  resize(tab, "analytics", 14, 56)
  for (name, size) in [("analytics", ("14", "56")), ("web", ("2", "4")), ("web", ("2", "4"))] {
    tab.click("Resize {name}")
    expect (tab.value("Cores for each copy"), tab.value("GiB for each copy")) == size
    expect tab.count(css("input[min='1'][max='14'], input[min='1'][max='56']")) == 2
    choose_size(tab, 1, 1)
    tab.click("Cancel")
  }
}

test "cancelling, or confirming the present size, doesn't even end a preview" {
  tab = open_page()
  tab.click("Explain analytics-1")
  tab.click("Preview")
  before = tab.texts(css("main"))

  tab.click("Resize web")
  choose_size(tab, 1, 1)
  tab.click("Cancel")
  tab.click("Resize web")
  choose_size(tab, 1, 1)
  tab.press("escape")
  resize(tab, "web", 2, 4)
  expect tab.texts(css("main")) == before and tab.is_disabled("Undo")
}

test "during a preview, the room that counts is the real cluster's" {
  tab = open_page()
  tab.click("Preview")
  expect copies_on(tab, "A5") == ["analytics-1"]
  resize(tab, "analytics", 12, 30)
  expect row_of(tab, "analytics") == ["analytics", "Standard", "12", "30", "", "0 of 1"]
}

test "resizing ends an accepted quote, and Undo brings it back" {
  tab = open_page()
  tab.click("Pause")
  tab.click("Accept the quote")
  resize(tab, "analytics", 9, 30)
  expect events(tab).last() == "The rest of the plan was dropped, since the cluster changed."
  expect verdict_of(tab, "A5")[0] == "1 core short"
  tab.click("Undo")
  tab.click("Step")
  expect copies_on(tab, "A5") == ["analytics-1"]
}

test "a leak can take the room while the form is open" {
  tab = with_three_gib_leaked()
  tab.click("Resume")
  tab.click("Resize api")

  // api-1 is beside cache-2 on A4, which has 3 GiB left.
  choose_size(tab, 3, 11)
  expect shortfalls(tab) == []
  tab.focus("Resize")
  wait(1s)
  expect shortfalls(tab) == ["A4 would be 1 GiB short."] and tab.is_disabled("Resize")

  // The button has lost the focus, but Undo still mustn't change the cluster under the form.
  earlier = events(tab)
  tab.press("enter")
  tab.press("ctrl+z")
  expect events(tab) == earlier and tab.count(css(".leak")) == 1
}

test "a workload can be resized on a phone, even after a long list of refusals" {
  tab = open_page()
  tab.resize(360, 480)
  tab.click("Resize web")
  choose_size(tab, 14, 56)
  expect shortfalls(tab).size == 6 and not tab.overflows_horizontally(css("dialog"))
  cancel = tab.bounding_box("Cancel")
  expect cancel.y + cancel.height <= 480.0

  choose_size(tab, 1, 3)
  tab.click("Resize")
  expect events(tab)[0] == "You resized web from 2 cores and 4 GiB to 1 core and 3 GiB."
}
