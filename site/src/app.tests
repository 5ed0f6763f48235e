import test_tabs { css, open_tab }
import ./acting { open_page }
import ./reading { band, copies_on, headline, on_machine, verdict_of }

with test_tabs

test "each machine shows its copies, with the least important on top, and what's free" {
  tab = open_page()
  expect tab.count(css(".machine")) == 12 and tab.count(css(".copy")) == 38
  expect copies_on(tab, "A1") == ["checkout-1", "ledger-1", "cache-1"]
  expect on_machine(tab, "A1", ".free p") == ["6 of 12 cores free", "12 of 48 GiB free"]
  expect on_machine(tab, "C3", ".free p") == ["0 of 8 cores free", "30 of 48 GiB free"]
}

test "a band is as thick as its cores on the left, and as its memory on the right" {
  tab = open_page()

  // It has 3 cores and 16 GiB, and lies on a copy that has 2 and 6.
  expect tab.attribute(css("[aria-label=ledger-1] path"), "d")
    == "M0 142 H62 C94 142 94 135 126 135 H160 V191 H126 C94 191 94 184 62 184 H0 Z"

  // A2's walls are drawn to the same scale, at 12 cores and 32 GiB.
  expect tab.attribute(css("[data-machine=A2] .walls"), "d")
    == "M0 44 H62 C94 44 94 100 126 100 H160 V212 H126 C94 212 94 212 62 212 H0 Z"
}

test "the summary says that a third is idle while a copy waits" {
  tab = open_page()
  expect headline(tab) == "33% of the cluster is idle, yet analytics-1 has nowhere to go."
  expect tab.texts(css(".meters p")) == ["44 of 132 cores free", "176 of 528 GiB free"]

  // C3 has no cores free, so it has no gap in that meter. The first gap is A1's.
  expect tab.attribute(css(".meter:first-child .reserved"), "style") == "flex-grow: 88;"
  expect tab.attribute(css(".meter:first-child .reserved + .gap"), "style") == "flex-grow: 6;"
  expect tab.count(css(".meter:first-child .gap")) == 11
}

test "every machine says why it refuses 6 cores and 30 GiB, and draws the overflow" {
  tab = open_page()
  expect tab.count(css(".machine:has(.refusal)")) == 12
  expect verdict_of(tab, "A1") == ["18 GiB short", "No lesser work to evict"]
  expect verdict_of(tab, "B3") == ["3 cores short", "Evicting isn’t enough"]
  expect verdict_of(tab, "B2") == ["1 core short", "20 GiB short", "Evicting isn’t enough"]
  expect on_machine(tab, "B2", ".ghost-band text") == ["analytics-1?", "+1", "+20"]
}

test "picking a running copy asks every machine about that one, until it's picked again" {
  tab = open_page()
  tab.click(band("checkout-1"))
  expect verdict_of(tab, "A1") == ["checkout-1 runs here"]
  expect verdict_of(tab, "A2") == ["Put it here"]
  expect verdict_of(tab, "C2") == ["checkout-3 is in this zone", "2 GiB short"]
  expect tab.texts(css(".machine:has(.ghost-band) h3")) == ["A2", "A3", "A4"]
  expect tab.texts(css(".machine:has(.ghost-band.fits) h3")) == ["A2", "A4"]
  tab.press_in(band("checkout-1"), "enter")
  expect verdict_of(tab, "A1")[0] == "18 GiB short"
}

test "the shortcuts work, but not while a name is being typed" {
  tab = open_page()
  tab.press("p")
  tab.click("Empty B1")
  tab.press("s")
  expect copies_on(tab, "B1").size == 3
  tab.press("ctrl+z")
  expect copies_on(tab, "B1").size == 4

  tab.click(css(".plan li:first-child button"))
  tab.press("escape")
  expect headline(tab).starts_with("33%")

  tab.press("n")
  tab.press_in("Name", "p")
  tab.click("Cancel")
  expect tab.is_visible("Resume")
}

test "a shortcut works wherever Tab can put the focus" {
  set_time_limit(2m)
  tab = open_tab("/")
  var stops = 0
  while not tab.is_focused("Delete reports") {
    tab.press("tab")
    tab.press("p")
    stops += 1
    expect (stops, tab.is_visible("Resume")) == (stops, stops % 2 == 1)
  }

  expect stops > tab.count(css(".copy"))
}

test "the page fits a phone, a tablet and a laptop" {
  tab = open_page()
  for width in [360, 768, 1024, 1280] {
    tab.resize(width, 800)
    expect not tab.overflows_horizontally(css("html"))
  }
}

test "random clicking never breaks the page" {
  set_time_limit(2m)
  open_page().run_random_steps(120)
}
