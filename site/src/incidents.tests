import test_tabs { css, wait }
import ./acting { open_page, open_scenario }
import ./reading { band, copies_on, events, facts, headline, on_machine, verdict_of }

with test_tabs

test "a failed zone's urgent copies wait for it, since they can't share the other zones" {
  tab = open_page()
  tab.click("Fail Zone B")
  expect tab.count(css(".copy")) == 26
  expect tab.texts(css(".meters p")) == ["30 of 88 cores free", "104 of 352 GiB free"]
  wait(1m)
  expect verdict_of(tab, "B2") == ["Its zone is down"]
  expect verdict_of(tab, "A2")[0] == "ledger-1 is in this zone"
  expect events(tab).any(line => line.contains("was evicted"))

  tab.click("Restore Zone B")
  wait(2s)
  expect events(tab).reversed()[..2] == ["checkout-2 started on B2.", "ledger-2 started on B2."]
}

test "emptying a machine moves its copies off, and reopening it lets the waiting copy in" {
  tab = open_page()
  tab.click("Empty B1")
  expect on_machine(tab, "B1", ".drain-state") == ["Emptying"]
  wait(10s)
  expect on_machine(tab, "B1", ".drain-state") == ["Emptied"]
  expect tab.count(css(".copy")) == 38 and events(tab).last() == "B1 is now empty."
  expect verdict_of(tab, "B1") == ["Closed to new work"]

  tab.click("Reopen B1")
  wait(1s)
  expect copies_on(tab, "B1") == ["analytics-1"]
  expect headline(tab) == "27% of the cluster is idle, and nothing is waiting."
}

test "while the clock is paused, only Step moves anything" {
  tab = open_page()
  expect tab.is_disabled("Step")
  tab.click("Pause")
  tab.click("Empty B1")
  wait(10s)
  expect copies_on(tab, "B1").size == 4
  tab.click("Step")
  expect copies_on(tab, "B1").size == 3
  tab.click("Resume")
  wait(10s)
  expect copies_on(tab, "B1") == []
}

test "Undo takes back a command, and all that followed from it" {
  tab = open_page()
  start = tab.texts(css("main"))
  tab.click("Fail Zone A")
  wait(5s)
  tab.click("Undo")
  wait(5s)
  expect tab.texts(css("main")) == start and tab.is_disabled("Undo")
}

test "Undo goes back 100 times, and no further" {
  set_time_limit(2m)
  tab = open_scenario("An empty cluster")
  tab.click("Empty A1")
  for _ in 0..50 {
    tab.click("Empty A2")
    tab.click("Reopen A2")
  }

  for _ in 0..100 { tab.click("Undo") }
  expect tab.is_disabled("Undo") and on_machine(tab, "A1", ".drain-state") == ["Emptied"]
  expect events(tab) == ["You began emptying A1."]
}

test "a leak grows by a GiB at each step, and fixing it gives the memory back" {
  tab = open_page()
  tab.click("Start a leak")
  tab.click("Leak in cache-1")
  for _ in 0..5 { tab.click("Step") }
  expect tab.texts(css(".leak p")) == ["cache-1 has leaked 5 GiB"]
  expect on_machine(tab, "A1", ".copy .gib") == ["6", "16", "19"]
  expect on_machine(tab, "A1", ".free b") == ["6", "7"]
  expect tab.attribute(css(".leaked"), "d")
    == "M0 128 H62 C94 128 94 68.5 126 68.5 H160 V86 H126 C94 86 94 128 62 128 H0 Z"

  tab.click("Fix cache-1")
  expect on_machine(tab, "A1", ".free b") == ["6", "12"] and tab.is_disabled("Step")
}

test "an outage takes back what a copy has leaked, but not its leak" {
  tab = open_page()
  tab.click("Pause")
  tab.click("Start a leak")
  tab.click("Leak in cache-1")
  for _ in 0..3 { tab.click("Step") }
  expect tab.texts(css(".leak p")) == ["cache-1 has leaked 3 GiB"]
  tab.click("Fail Zone A")
  expect tab.texts(css(".leak p")) == ["cache-1 will leak once it starts"]
  tab.click("Explain cache-1")
  expect facts(tab) == ["1 core", "14 GiB", "Standard priority"]
}

test "a leak evicts the batch work beside it, but is killed before it can touch its equals" {
  tab = open_page()
  tab.press_in(band("cache-2"), "enter")
  tab.click("Make it leak memory")
  wait(14s)

  // It had 14 GiB, and gained the 6 that were free and the backup's 12.
  expect events(tab).filter(line => not line.contains("started")) == [
    "backup-1 was evicted from A4 for cache-2.",
    "cache-2 ran out of memory on A4 at 32 GiB, and was killed.",
  ]
}
