import test_tabs { css, open_tab }
import ./reading { copies_on, on_machine }

with test_tabs

test "each machine shows its copies, with the least important on top, and what's free" {
  tab = open_tab("/")
  expect tab.count(css(".machine")) == 12 and tab.count(css(".copy")) == 38
  expect copies_on(tab, "A1") == ["checkout-1", "ledger-1", "cache-1"]
  expect on_machine(tab, "A1", ".free p") == ["6 of 12 cores free", "12 of 48 GiB free"]
  expect on_machine(tab, "C3", ".free p") == ["0 of 8 cores free", "30 of 48 GiB free"]
}

test "a band is as thick as its cores on the left, and as its memory on the right" {
  tab = open_tab("/")

  // It has 3 cores and 16 GiB, and lies on a copy that has 2 and 6.
  expect tab.attribute(css("[aria-label=ledger-1] path"), "d")
    == "M0 142 H62 C94 142 94 135 126 135 H160 V191 H126 C94 191 94 184 62 184 H0 Z"
}
