import test_tabs { css, wait }
import ./acting { deploy, open_page, open_scenario }
import ./reading { band, explanation, facts, headline, verdict_of, waiting }

with test_tabs

test "the inspector explains the stuck copy, unless another is picked" {
  tab = open_page()
  expect facts(tab) == ["6 cores", "30 GiB", "Standard priority"]
  expect explanation(tab).starts_with("The cluster has 44 cores and 176 GiB free, but in pieces.")
  tab.click(band("cache-1"))
  expect explanation(tab) == "It’s running on A1, and 4 other machines would take it."
  tab.click("Deselect")
  expect tab.texts(css(".inspector > header h3")) == ["analytics-1"]
}

test "after an outage, each waiting copy has its own outlook" {
  tab = open_page()
  tab.click("Pause")
  tab.click("Fail Zone B")
  expect tab.is_visible("Waiting for a machine: 13")
  expect waiting(tab)[..4] == ["ledger-2", "checkout-2", "analytics-1", "search-2"]
  expect explanation(tab).starts_with("Its copies stay apart")

  tab.click("Explain search-2")
  expect explanation(tab) == "As things stand, it will go to A2, evicting reports-1."
  expect verdict_of(tab, "A2") == ["6 GiB short", "Fits if it evicts reports-1"]
}

test "the page still makes sense with every zone down" {
  tab = open_page()
  for zone in ["A", "B", "C"] { tab.click("Fail Zone {zone}") }
  expect headline(tab) == "No machine is open, and 39 copies have nowhere to go."
  expect explanation(tab).starts_with("No machine is taking work.")
}

test "with too little free, the page only rules out moves alone" {
  tab = open_page()
  for zone in ["A", "B"] { tab.click("Fail Zone {zone}") }
  wait(30s)
  tab.click("Explain analytics-1")
  expect explanation(tab).starts_with("The open machines are short of")
  expect explanation(tab).ends_with("so moves alone can’t make room.")
}

test "with too little free, the page says whether cores, memory or both are short" {
  tab = open_scenario("An empty cluster")
  for zone in ["B", "C"] { tab.click("Fail Zone {zone}") }
  for machine in ["A2", "A3", "A4"] { tab.click("Empty {machine}") }
  deploy(tab, 1, 10, 40)
  for (cores, gib, shortage) in [
    (3, 8, "cores. It needs 3 cores, and they have 2 cores"),
    (2, 9, "memory. It needs 9 GiB, and they have 8 GiB"),
    (3, 9, "both cores and memory. It needs 3 cores and 9 GiB, and they have 2 cores and 8 GiB"),
  ] {
    deploy(tab, 1, cores, gib)
    expect explanation(tab)
      == "The open machines are short of {shortage} free between them, so moves alone can’t make room."
    tab.click("Undo")
  }
}

test "a copy that stays apart is told how much is free in the zones that it may enter" {
  tab = open_scenario("A machine to repair")
  wait(5s)

  // Its siblings are in B and C. A2 to A4 had 9 cores and 40 GiB free, and then took checkout-1.
  expect explanation(tab).contains(
    "has 35 cores and 144 GiB free, but in pieces. The zones that it may enter have 7 cores and 34 GiB of that."
  )

  tab.click("Undo")
  expect explanation(tab).contains("but in pieces. A copy has to fit")
}
