import test_tabs { css, open_tab, wait }
import ./reading { copies_on, events, headline, on_machine, verdict_of }

with test_tabs

test "a failed zone's urgent copies wait for it, since they can't share the other zones" {
  tab = open_tab("/")
  tab.click("Fail Zone B")
  expect tab.count(css(".copy")) == 26
  expect tab.texts(css(".meters p")) == ["30 of 88 cores free", "104 of 352 GiB free"]
  wait(1m)
  expect verdict_of(tab, "B2") == ["Its zone is down"]
  expect verdict_of(tab, "A2")[0] == "ledger-1 is in this zone"
  expect events(tab).any(line => line.contains("was evicted"))

  tab.click("Restore Zone B")
  wait(2s)
  expect events(tab).reversed()[..2] == ["checkout-2 started on B2.", "ledger-2 started on B2."]
}

test "emptying a machine moves its copies off, and reopening it lets the waiting copy in" {
  tab = open_tab("/")
  tab.click("Empty B1")
  expect on_machine(tab, "B1", ".drain-state") == ["Emptying"]
  wait(10s)
  expect on_machine(tab, "B1", ".drain-state") == ["Emptied"]
  expect tab.count(css(".copy")) == 38 and events(tab).last() == "B1 is now empty."
  expect verdict_of(tab, "B1") == ["Closed to new work"]

  tab.click("Reopen B1")
  wait(1s)
  expect copies_on(tab, "B1") == ["analytics-1"]
  expect headline(tab) == "27% of the cluster is idle, and nothing is waiting."
}

test "while the clock is paused, only Step moves anything" {
  tab = open_tab("/")
  expect tab.is_disabled("Step")
  tab.click("Pause")
  tab.click("Empty B1")
  wait(10s)
  expect copies_on(tab, "B1").size == 4
  tab.click("Step")
  expect copies_on(tab, "B1").size == 3
  tab.click("Resume")
  wait(10s)
  expect copies_on(tab, "B1") == []
}

test "Undo takes back a command, and all that followed from it" {
  tab = open_tab("/")
  start = tab.texts(css("main"))
  tab.click("Fail Zone A")
  wait(5s)
  tab.click("Undo")
  wait(5s)
  expect tab.texts(css("main")) == start and tab.is_disabled("Undo")
}
