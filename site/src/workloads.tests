import test_tabs { BrowserTab, css, wait }
import ./acting { choose_size, deploy, draft_workload, open_page }
import ./reading { band, events, explanation, row_of }

with test_tabs

fn forecast(tab: BrowserTab) -> Text { tab.texts(css(".forecast"))[0] }

test "a fourth copy that stays apart has no zone, as the form foretells" {
  tab = open_page()
  draft_workload(tab, 4, 1, 2)
  expect forecast(tab) == "4 of 4 copies would start."
  tab.click("Keep its copies in separate zones")
  expect forecast(tab) == "3 of 4 copies would start."
  tab.click("Deploy")
  wait(5s)
  expect events(tab)[1..]
    == ["app1-1 started on A4.", "app1-2 started on C1.", "app1-3 started on B1."]
  tab.click("Explain app1-4")
  expect explanation(tab).starts_with("Its copies stay apart") and tab.count(css(".plan")) == 0
}

test "urgent work evicts for room that batch work has to wait for" {
  tab = open_page()
  draft_workload(tab, 1, 8, 48)
  tab.type(css("dialog select"), "Batch")
  expect forecast(tab) == "0 of 1 copy would start."
  tab.type(css("dialog select"), "Urgent")
  expect forecast(tab) == "1 of 1 copy would start, and 3 others would be evicted."
  tab.click("Deploy")
  wait(10s)
  expect events(tab).filter(line => line.contains("evicted")) == [
    "search-2 was evicted from B3 for app1-1.",
    "crawler-2 was evicted from B3 for app1-1.",
    "backup-2 was evicted from B1 for search-2.",
  ]
}

test "a workload that's larger than any machine is told so" {
  tab = open_page()
  draft_workload(tab, 1, 13, 1)
  tab.click("Deploy")
  tab.click("Explain app1-1")
  expect explanation(tab).starts_with("It’s too large for any open machine")
}

test "a bad name stops the form, and a canceled form leaves nothing behind" {
  tab = open_page()
  draft_workload(tab, 1, 1, 1)
  for (name, problem) in [
    (" ", "Give it a name."),
    (" Web ", "That name is taken."),
    ("my app", "Use only the letters a to z, digits and hyphens."),
    ("recommender", "Use at most 10 characters."),
  ] {
    tab.type("Name", name)
    tab.press("enter")
    expect forecast(tab) == problem and tab.is_disabled("Deploy")
  }

  tab.click("Cancel")
  tab.click("Add a workload")
  expect tab.value("Name") == "app1" and events(tab) == []
}

test "the map draws the room on each machine, and the size that's chosen" {
  tab = open_page()
  draft_workload(tab, 1, 4, 8)
  dot = css(".fit-map circle")
  expect tab.attribute(dot, "cx") == "114" and tab.attribute(dot, "cy") == "226"

  // A2 has just that much free, and 10 cores and 28 GiB without its batch work.
  (vacant, evicting) = (css(".fit-map path:nth-of-type(26)"), css(".fit-map path:nth-of-type(14)"))
  expect tab.attribute(vacant, "d") == "M34 262 H114 V226 H34 Z"
  expect tab.attribute(evicting, "d") == "M34 262 H234 V136 H34 Z"
  tab.type(css("dialog select"), "Batch")
  expect tab.attribute(evicting, "d") == "M34 262 H114 V226 H34 Z"
}

test "the table follows a workload as it's scaled, and a waiting copy is the first to go" {
  tab = open_page()
  expect row_of(tab, "api") == ["api", "Standard", "3", "8", "A B B C", "4 of 4"]
  tab.click("Add a copy of ledger")
  tab.click("Fail Zone A")
  wait(30s)
  expect row_of(tab, "ledger") == ["ledger", "Urgent", "3", "16", "B C Stays apart", "2 of 4"]
  for _ in 0..2 { tab.click("Remove a copy of ledger") }
  expect row_of(tab, "ledger").last() == "2 of 2"
  tab.click("Remove a copy of ledger")
  expect row_of(tab, "ledger").last() == "1 of 1" and tab.is_disabled("Remove a copy of ledger")
}

test "a workload can be deleted while one of its copies leaks and is picked" {
  tab = open_page()
  tab.click("Start a leak")
  tab.click("Leak in cache-1")
  tab.press_in(band("cache-1"), "enter")
  tab.click("Delete cache")
  wait(5s)
  expect row_of(tab, "cache") == [] and tab.count(css(".leak")) == 0
  expect row_of(tab, "analytics").last() == "1 of 1"
}

test "a double click deletes one workload" {
  tab = open_page()
  tab.resize(1440, 1600)
  tab.double_click("Delete api")
  expect events(tab) == ["You deleted api."]
}

test "the page admits it when there's enough room in all, but no plan to gather it" {
  tab = open_page()
  deploy(tab, 7, 2, 9)
  tab.click("Add a workload")
  choose_size(tab, 12, 48)
  tab.click("Deploy")

  // The seven took 14 cores and 63 GiB, and the last of them evicted a copy that had 2 and 14.
  expect explanation(tab).starts_with("The cluster has 32 cores and 127 GiB free")
  expect tab.is_visible("No plan was found")
  expect tab.has_text(css(".plan p"), "The search stops at 4 moves, and can miss a plan.")
}

fn zones_cell(name: Str) -> Text {
  css("tr:has([aria-label='Delete {name}']) [data-label=Zones]")
}

test "the marks of checkout and ledger aren't cut off on a phone or a laptop" {
  tab = open_page()
  for width in [390, 1024, 1200, 1280, 1366] {
    tab.resize(width, 900)
    for name in ["checkout", "ledger"] {
      expect row_of(tab, name)[4] == "A B C Stays apart"
      expect (width, tab.overflows_horizontally(zones_cell(name))) == (width, false)
    }
  }
}

test "at any width, no cell of the opening table is cut off, and each mark is in view" {
  set_time_limit(2m)
  tab = open_page()
  for width in List.filled_by(60, i => 320 + 23 * i) + [769, 900, 901, 1000, 1001, 1220, 1221] {
    tab.resize(width, 900)
    expect (width, tab.overflows_horizontally(css(".workloads td"))) == (width, false)
    table = tab.bounding_box(css(".data-table"))
    for mark in tab.bounding_boxes(css(".apart")) {
      expect (width, mark.x + mark.width <= table.x + table.width) == (width, true)
    }
  }
}

test "a laptop shows all of a row's buttons, with no scrolling sideways" {
  tab = open_page()
  tab.resize(1280, 1600)
  (panel, last) = (tab.bounding_box(css(".workloads")), tab.bounding_box("Delete web"))
  expect last.x + last.width <= panel.x + panel.width
}
