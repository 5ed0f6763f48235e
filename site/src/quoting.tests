import random
import test_tabs { BrowserTab, css, open_tab, wait }
import ./acting { add_machine, choose_scenario, deploy, open_page, open_scenario }
import ./reading {
  band, copies_on, cost, events, explanation, headline, left_out, machines_in, plan_steps, quote,
  waiting,
}

with test_tabs

// Motion is on here, since a band flies in from the machine that it was last drawn on.
test "the opening page quotes below the free plan, and a preview buys nothing" {
  tab = open_tab("/")
  expect cost(tab) == "$3,960" and tab.count(css(".plan + .quote")) == 1 and left_out(tab) == []
  expect quote(tab)
    == ["1 new machine, at $280 more a month", "A5: Memory, in Zone A", "For analytics-1"]

  tab.click("Preview")
  expect headline(tab) == "Preview: with the quote accepted" and cost(tab) == "$4,240"
  expect tab.count(css(".machine")) == 13 and copies_on(tab, "A5") == ["analytics-1"]
  expect tab.count(css(".move-tag")) == 0
  tab.click("Preview")
  expect tab.count(css(".machine")) == 12 and cost(tab) == "$3,960" and events(tab) == []
}

test "leaks wait for an accepted quote, and one Undo takes it all back" {
  tab = open_page()
  tab.click("Pause")
  tab.press_in(band("cache-2"), "enter")
  tab.click("Make it leak memory")
  old_machines = css(".machine:not([data-machine=A5]) :is(h3, .copy text)")
  before = tab.texts(old_machines)

  tab.double_click("Accept the quote")
  expect explanation(tab) == "It will go to A5, as quoted." and quote(tab) == []
  tab.click("Step")
  expect copies_on(tab, "A5") == ["analytics-1"] and cost(tab) == "$4,240"
  expect tab.texts(css("[aria-label=cache-2] .gib")) == ["14"] and tab.texts(old_machines) == before
  expect events(tab)[1..]
    == ["You accepted a quote for 1 machine, at $280 a month.", "analytics-1 started on A5."]

  tab.click("Undo")
  expect tab.count(css(".machine")) == 12
    and cost(tab) == "$3,960"
    and waiting(tab) == ["analytics-1"]
}

test "in an outage, the quote leaves out the copies that have no zone" {
  set_time_limit(2m)
  tab = open_scenario("A zone goes dark")
  wait(1m)
  no_zone =
    "No new machine can help ledger-2 and checkout-2, since each zone that’s up has a sibling."
  expect quote(tab) == [
    "1 new machine, at $280 more a month",
    "A5: Memory, in Zone A",
    "For reports-1, backup-2 and reports-2",
  ]
  expect left_out(tab) == [no_zone]
  tab.click("Accept the quote")
  wait(10s)
  expect waiting(tab) == ["ledger-2", "checkout-2"]
  expect quote(tab) == ["No quote can be made"] and left_out(tab) == [no_zone]
}

test "with every zone down there's no quote, and the bill stays" {
  tab = open_page()
  for zone in ["A", "B", "C"] {
    tab.click("Fail Zone {zone}")
    wait(1m)
  }

  names = waiting(tab)
  expect names.size == 39 and quote(tab) == ["No quote can be made"] and cost(tab) == "$3,960"
  expect left_out(tab) == [
    "No new machine can help {names[..38].join(", ")} and {names[38]}, since every zone is down.",
  ]
}

test "with every zone full there's no quote, but a plan can use the new machines" {
  tab = open_page()
  for zone in ["A", "A", "B", "B", "C", "C"] {
    add_machine(tab, "Small", zone)
    wait(5s)
  }

  expect cost(tab) == "$4,680"
  expect left_out(tab)
    == ["No new machine can help analytics-1, since each zone that’s up has 6 machines."]
  expect plan_steps(tab) == ["Move search-2 from B3 to A5", "Start analytics-1 on B3"]
}

test "a quote gets the last copy off a machine, which can then be retired" {
  tab = open_tab("/")
  choose_scenario(tab, "A machine to repair")
  wait(5s)
  expect quote(tab)
    == ["1 new machine, at $120 more a month", "A5: Small, in Zone A", "For ledger-1"]
  tab.click("Preview")
  tab.press("escape")
  expect copies_on(tab, "A1") == ["ledger-1"]

  tab.click("Accept the quote")
  wait(5s)
  tab.click("Retire A1")
  expect machines_in(tab, "A") == ["A2", "A3", "A4", "A5"] and cost(tab) == "$3,720"
  expect events(tab).filter(line => line.contains("ledger-1")) == ["ledger-1 moved from A1 to A5."]
}

test "a machine that a quote empties finishes retiring, in the preview too" {
  tab = open_page()
  tab.click("Delete analytics")
  tab.click("Retire A3")
  wait(5s)
  for button in ["Preview", "Accept the quote"] {
    tab.click(button)
    wait(5s)
    expect machines_in(tab, "A") == ["A1", "A2", "A4", "A5"] and cost(tab) == "$3,800"
  }
}

const no_zone_for_fourth = "No new machine can help app1-4, since each zone that’s up would have a sibling once this quote is carried out."

test "a copy is left out for its siblings, if the quote gives one of them the last zone" {
  tab = open_page()
  tab.click("Delete analytics")
  deploy(tab, 4, 5, 10, priority: "Batch", stays_apart: true)
  expect quote(tab)
    == ["1 new machine, at $280 more a month", "C5: Memory, in Zone C", "For app1-3"]
  expect left_out(tab) == [no_zone_for_fourth]
}

fn with_four_apart() -> BrowserTab {
  tab = open_page()
  tab.click("Delete analytics")
  deploy(tab, 4, 10, 20, priority: "Batch", stays_apart: true)
  tab
}

test "copies that stay apart get a machine in each zone, and a fourth is left out" {
  set_time_limit(2m)
  tab = with_four_apart()
  expect quote(tab) == [
    "3 new machines, at $960 more a month",
    "A5: Compute, in Zone A", "For app1-1",
    "B5: Compute, in Zone B", "For app1-2",
    "C5: Compute, in Zone C", "For app1-3",
  ]
  expect tab.texts(css(".quote .price")) == ["$320", "$320", "$320"]
  expect left_out(tab) == [no_zone_for_fourth]
  tab.click("Accept the quote")
  tab.click("Explain app1-4")
  expect explanation(tab).starts_with("It isn’t in the quote")
  wait(10s)
  expect waiting(tab) == ["app1-4"] and cost(tab) == "$4,920"
}

test "a change by hand ends an accepted quote, and leaves its machines" {
  set_time_limit(2m)
  tab = with_four_apart()
  tab.click("Pause")
  tab.click("Accept the quote")
  tab.click("Step")
  expect tab.is_visible("Placing the quoted copies")
    and tab.count(css(".step.done, .own-step")) == 1
  tab.click("Empty B5")
  expect events(tab).last() == "The rest of the plan was dropped, since the cluster changed."
  expect tab.count(css(".machine")) == 15 and cost(tab) == "$4,920"
}

test "at one price the quote has the fewest machines" {
  set_time_limit(2m)
  tab = open_scenario("An empty cluster")
  deploy(tab, 9, 12, 32)
  deploy(tab, 3, 8, 32)
  expect quote(tab) == []
  deploy(tab, 3, 4, 16)
  expect quote(tab) == [
    "1 new machine, at $360 more a month",
    "A5: Large, in Zone A",
    "For app3-1, app3-2 and app3-3",
  ]
  tab.click("Add a copy of app3")
  expect quote(tab) == [
    "2 new machines, at $480 more a month",
    "A5: Large, in Zone A", "For app3-1, app3-2 and app3-3",
    "B5: Small, in Zone B", "For app3-4",
  ]

  deploy(tab, 9, 1, 1)
  deploy(tab, 1, 13, 1)
  expect left_out(tab) == [
    "No new machine can help app5-1, since even a Large one is too small.",
    "A quote stops at 12 copies, which leaves app4-9.",
  ]
}

test "a machine that's only quoted can't be emptied, or stand in for a zone's last one" {
  set_time_limit(2m)
  tab = open_page()
  for machine in ["A1", "A2", "A3"] { tab.click("Retire {machine}") }
  wait(30s)
  tab.click("Preview")
  expect machines_in(tab, "A").has("A5") and tab.count(css("[data-machine=A5] button")) == 0
  expect tab.is_disabled("Retire A4")

  add_machine(tab, "Small", "C")
  expect not machines_in(tab, "A").has("A5") and machines_in(tab, "C").last() == "C5"
}

test "there's no quote while a plan runs, or in a puzzle" {
  tab = open_page()
  tab.click("Make these moves")
  expect waiting(tab) == ["analytics-1"] and quote(tab) == []
  choose_scenario(tab, "A new puzzle")
  expect waiting(tab) == ["guest-1"] and quote(tab) == []
}

// Machines come and go under the views here, with motion on, which random clicking seldom reaches.
test "any mix of adding, retiring, previewing, accepting and undoing keeps the bill true to the board" {
  set_time_limit(3m)
  tab = open_tab("/")
  var rng = random.new(1), pressed = Set<Text>()
  for _ in 0..120 {
    zone = ["A", "B", "C"][rng.below(3)]
    machine = rng.choice(machines_in(tab, zone)) else panic("each zone keeps a machine")
    closed = tab.texts(css(".machine.draining h3"))
    buttons: List<Text> = [
      "Preview",
      "Preview",
      "Accept the quote",
      "Undo",
      "Retire {machine}",
      "Reopen {closed.first() else machine}",
      "Fail Zone {zone}",
      "Restore Zone {zone}",
      "Restore Zone {zone}",
      "Add a machine to Zone {zone}",
    ]
    button = buttons[rng.below(buttons.size)]
    if not tab.is_visible(button) or tab.is_disabled(button) { continue }
    if button.starts_with("Add") { add_machine(tab, "Small", zone) } else { tab.click(button) }
    pressed.add(button.cut(' ').0)
    wait(700ms * rng.below(3))

    // A zone that's down hides its figures, so each machine's size is told from its walls.
    total = 120 * tab.count(css(".walls[d^='M0 156']"))
      + 280 * tab.count(css(".walls[d^='M0 100']"))
      + 320 * tab.count(css(".walls[d^='M0 44 H62 C94 44 94 100']"))
      + 360 * tab.count(css(".walls[d^='M0 44 H62 C94 44 94 44']"))
    expect cost(tab) == "${total.with_commas()}"
  }

  expect pressed
    == Set.of(["Preview", "Accept", "Undo", "Retire", "Reopen", "Fail", "Restore", "Add"])
}
