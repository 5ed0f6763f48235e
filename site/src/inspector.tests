import test_tabs { css, wait }
import ./reading { band, explanation, headline, verdict_of, open_page }

with test_tabs

test "the inspector explains the stuck copy, unless another is picked" {
  tab = open_page()
  expect tab.texts(css(".facts .badge")) == ["6 cores", "30 GiB", "Standard priority"]
  expect explanation(tab).starts_with("The cluster has 44 cores and 176 GiB free, but in pieces.")
  tab.click(band("cache-1"))
  expect explanation(tab) == "It’s running on A1, and 4 other machines would take it."
  tab.click("Deselect")
  expect tab.texts(css(".inspector > header h3")) == ["analytics-1"]
}

test "after an outage, each waiting copy has its own outlook" {
  tab = open_page()
  tab.click("Pause")
  tab.click("Fail Zone B")
  expect tab.is_visible("Waiting for a machine: 13")
  expect tab.texts(css(".queue button"))[..4]
    == ["ledger-2", "checkout-2", "analytics-1", "search-2"]
  expect explanation(tab).starts_with("Its copies stay apart")

  tab.click("Explain search-2")
  expect explanation(tab) == "As things stand, it will go to A2, evicting reports-1."
  expect verdict_of(tab, "A2") == ["6 GiB short", "Fits if it evicts reports-1"]
}

test "the page still makes sense with every zone down" {
  tab = open_page()
  for zone in ["A", "B", "C"] { tab.click("Fail Zone {zone}") }
  expect headline(tab) == "No machine is open, and 39 copies have nowhere to go."
  expect explanation(tab).starts_with("No machine is taking work.")
}

test "with too little free, the page only rules out moves alone" {
  tab = open_page()
  for zone in ["A", "B"] { tab.click("Fail Zone {zone}") }
  wait(30s)
  tab.click("Explain analytics-1")
  expect explanation(tab).starts_with("The open machines have only")
  expect explanation(tab).ends_with("so moves alone can’t make room.")
}
