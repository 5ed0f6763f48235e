import test_tabs { css, wait }
import ./acting { open_page }
import ./reading {
  copies_on, cost, events, explanation, facts, headline, on_machine, plan_steps, quote, verdict_of,
}

with test_tabs

fn step(number: Int) -> Text { css(".plan li:nth-child({number}) button") }

test "the README's example runs as shown" {
  tab = open_page()
  expect headline(tab) == "33% of the cluster is idle, yet analytics-1 has nowhere to go."
  expect facts(tab)[..2] == ["6 cores", "30 GiB"]
  expect explanation(tab).starts_with("The cluster has 44 cores and 176 GiB free, but in pieces.")
  expect verdict_of(tab, "A1")[0] == "18 GiB short" and verdict_of(tab, "B3")[0] == "3 cores short"

  expect plan_steps(tab)[..2] == ["Move cache-1 from A1 to A3", "Move checkout-1 from A1 to A2"]
  tab.click(step(1))
  tab.click("Make these moves")
  wait(5s)
  expect copies_on(tab, "A1") == ["ledger-1", "analytics-1"] and cost(tab) == "$3,960"

  tab.click("Undo")
  expect quote(tab)[..2] == ["1 new machine, at $280 more a month", "A5: Memory, in Zone A"]
  tab.click("Accept the quote")
  wait(5s)
  expect events(tab)[1..] == ["analytics-1 started on A5."] and cost(tab) == "$4,240"
}

test "the moves that are proposed are the moves that are made" {
  tab = open_page()
  expect tab.is_visible("2 moves would make room")
  expect plan_steps(tab)
    == ["Move cache-1 from A1 to A3", "Move checkout-1 from A1 to A2", "Start analytics-1 on A1"]
  expect on_machine(tab, "A1", ".move-tag") == ["2 → A2", "1 → A3"]

  tab.double_click("Make these moves")
  wait(1s)
  expect tab.count(css(".step.done")) == 1 and tab.texts(css(".move-tag")) == ["2 → A2"]
  expect explanation(tab).starts_with("Room is being made for it.")
  wait(5s)
  expect events(tab) == [
    "You began making room for analytics-1.",
    "cache-1 moved from A1 to A3.",
    "checkout-1 moved from A1 to A2.",
    "analytics-1 started on A1.",
  ]
  expect headline(tab) == "27% of the cluster is idle, and nothing is waiting."
}

test "the stuck copy's own step is set apart from the moves that make room" {
  tab = open_page()
  expect tab.is_visible("2 moves would make room")
    and tab.count(css(".plan li:not(.own-step)")) == 2
  expect tab.texts(css(".own-step p, .own-step .step-text"))
    == ["Then analytics-1 has room:", "Start analytics-1 on A1"]
}

test "a preview shows the cluster midway, and changes nothing" {
  tab = open_page()
  tab.click(step(1))
  expect headline(tab) == "Preview: after step 1 of 3"
  expect verdict_of(tab, "A1")[0] == "4 GiB short" and copies_on(tab, "A3").has("cache-1")
  tab.click(step(3))
  expect copies_on(tab, "A1") == ["ledger-1", "analytics-1"]

  wait(5s)
  tab.click(step(3))
  expect copies_on(tab, "A1") == ["checkout-1", "ledger-1", "cache-1"] and events(tab) == []
}

test "a command during a preview acts on the real cluster" {
  tab = open_page()
  tab.click(step(3))
  tab.click("Fail Zone C")
  expect copies_on(tab, "A1") == ["checkout-1", "ledger-1", "cache-1"]
}

test "a plan that's stopped midway leaves a shorter one on offer" {
  tab = open_page()
  tab.click("Make these moves")
  wait(1s)
  tab.click("Stop moving")
  wait(5s)
  expect tab.is_visible("1 move would make room")
}

test "a plan is dropped if a zone fails under it" {
  tab = open_page()
  tab.click("Make these moves")
  wait(1s)
  tab.click("Fail Zone A")
  expect events(tab).last() == "The rest of the plan was dropped, since the cluster changed."
  wait(30s)
  expect copies_on(tab, "A2") == []
}
