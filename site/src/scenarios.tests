import random
import test_tabs { css, wait }
import ./acting { choose_scenario, open_page, open_scenario }
import ./reading { band, copies_on, events, explanation, headline, plan_steps }
import ./rules/stories { Story }

with test_tabs

test "the wrong shape leaves even a small copy waiting" {
  tab = open_scenario("The wrong shape")
  wait(5s)
  expect headline(tab) == "33% of the cluster is idle, yet metrics-1 has nowhere to go."
  expect tab.is_visible("1 move would make room")
}

test "a flash sale evicts its way into every zone" {
  tab = open_scenario("A flash sale")
  wait(20s)
  expect events(tab)[0].ends_with("for sale-1.")
  expect tab.count(css(".zone:has(.copy[aria-label^=sale])")) == 3
}

test "a copy stays on the machine to repair, until a plan gets it off" {
  tab = open_scenario("A machine to repair")
  wait(5s)
  expect copies_on(tab, "A1") == ["ledger-1"]
  expect explanation(tab).starts_with("It keeps running on A1 until it can leave.")
  tab.click("Make these moves")
  wait(5s)
  expect events(tab).last() == "A1 is now empty."
}

test "a new scenario shows nothing of the last one, until Undo brings that back, still paused" {
  tab = open_scenario("A slow leak")
  tab.click("Fail Zone C")
  tab.click("Pause")
  expect tab.count(css(".leak")) == 1
  choose_scenario(tab, "An empty cluster")
  expect headline(tab) == "100% of the cluster is idle, and nothing is waiting."
  expect tab.count(css(".leak, .down")) == 0 and events(tab) == []
  expect tab.is_visible("Pause")

  tab.click("Undo")
  expect tab.count(css(".leak, .down")) == 2 and tab.is_visible("Resume")
  tab.click("Undo")
  expect tab.count(css(".down")) == 0 and tab.is_visible("Resume")
}

test "a puzzle keeps its answer until asked, and counts the moves that solve it" {
  tab = open_scenario("A new puzzle")
  expect tab.is_visible("3 moves would make room") and tab.count(css(".step, .move-tag")) == 0
  tab.click("Show me")
  for step in plan_steps(tab)[..3] {
    parts = step.words().list()
    tab.press_in(band(parts[1]), "enter")
    tab.click("Put it here, on {parts[5]}")
  }

  wait(1s)
  expect tab.has_text(css(".latest"), "Solved in 3 moves!")
}

test "P pauses a scenario that has just been chosen" {
  tab = open_scenario("A flash sale")
  tab.press("p")
  wait(5s)
  expect headline(tab) == "Paused, with 3 copies to place."
}

test "a cluster that was built by hand isn't lost by picking its scenario again" {
  tab = open_scenario("An empty cluster")
  tab.click("Add a workload")
  tab.click("Deploy")
  wait(5s)
  choose_scenario(tab, "An empty cluster")
  expect tab.count(css(".copy")) == 0
  tab.press("ctrl+z")
  expect tab.count(css(".copy")) == 3
}

test "Undo retraces any mix of commands and scenarios, showing each page as it was left" {
  set_time_limit(2m)
  tab = open_page()
  var rng = random.new(1), pages = List<List<Text>>()
  var titles = Story.all.flat_map(story => [story.title, story.title])
  rng.shuffle(edit titles)
  for title in titles {
    for machine in rng.sample(["A2", "A3", "C1"], rng.below(3)) {
      pages.push(tab.texts(css(".page")))
      tab.click("Empty {machine}")
    }

    pages.push(tab.texts(css(".page")))
    choose_scenario(tab, title)
  }

  for page in pages.reversed() {
    tab.press("ctrl+z")
    expect tab.texts(css(".page")) == page
  }

  expect tab.is_disabled("Undo")
}
