// What a plan or a quote says about the evictions that would follow it.
import random
import test_tabs { BrowserTab, css, wait }
import ./acting { deploy, open_page, open_scenario }
import ./reading { cost, events, explanation, left_out, plan_steps, quote }

with test_tabs

// What the plan's card or the quote's says of evictions.
fn promise(tab: BrowserTab, card: Str) -> List<Text> {
  tab.texts(css(".{card} > p")).filter(line => line.contains("evict"))
}

// The copies that have been evicted since the latest command.
fn evicted(tab: BrowserTab) -> List<Text> {
  lines = events(tab)
  latest = lines.find_last_where(line => line.starts_with("You ")) else 0
  victims_in(lines[latest..]).sorted()
}

fn victims_in(lines: [Text]) -> List<Text> {
  lines.filter(line => line.contains("was evicted")).map(line => Text(line.cut(' ').0))
}

fn with_two_zones_down() -> BrowserTab {
  tab = open_scenario("A zone goes dark")
  wait(1m)
  tab.click("Pause")
  tab.click("Fail Zone C")
  tab
}

test "a plan names the copies that would then be evicted, even the one that it's for" {
  set_time_limit(2m)
  tab = open_page()
  deploy(tab, 1, 8, 20, priority: "Batch")
  tab.click("Explain app1-1")
  expect plan_steps(tab) == ["Move ledger-2 from B2 to B1", "Start app1-1 on B2"]
  expect promise(tab, "plan")
    == ["app1-1 and encoder-2 would then be evicted, for more important work."]
  tab.click("Make these moves")
  wait(30s)
  expect evicted(tab) == ["app1-1", "encoder-2"]
}

test "a quote names the copies that would then be evicted, but not those that would be anyway" {
  set_time_limit(2m)
  tab = with_two_zones_down()
  expect quote(tab) == [
    "2 new machines, at $560 more a month",
    "A5: Memory, in Zone A", "For reports-1, reports-2 and reports-3",
    "A6: Memory, in Zone A", "For backup-2, backup-3 and encoder-3",
  ]
  expect promise(tab, "quote")
    == ["reports-3, encoder-3 and backup-3 would then be evicted, for more important work."]
  tab.click("Preview")
  expect explanation(tab) == "The board shows how things would stand with the quoted machines."

  tab.click("Accept the quote")
  tab.click("Resume")
  wait(1m)
  doomed: List<Text> = ["backup-1", "crawler-1", "encoder-1", "encoder-2"]
  expect evicted(tab).filter(name => not doomed.has(name)) == ["backup-3", "encoder-3", "reports-3"]
}

test "once the scheduler has finished, the quote truly says that nothing is evicted" {
  set_time_limit(2m)
  tab = with_two_zones_down()
  tab.click("Resume")
  wait(1m)
  expect evicted(tab) == ["backup-1", "crawler-1", "encoder-1", "encoder-2"]
  expect quote(tab) == [
    "2 new machines, at $720 more a month",
    "A5: Large, in Zone A",
    "For encoder-1, reports-1, encoder-2 and reports-2",
    "A6: Large, in Zone A",
    "For api-2, api-4, reports-3, web-6 and queue-3",
  ]
  expect promise(tab, "quote") == ["Nothing else moves, and nothing is evicted."]
  expect left_out(tab).last()
    == "encoder-3, backup-1, backup-2, backup-3, crawler-1, crawler-2 and crawler-3 can’t be covered too. A quote has at most 3 machines, and a zone 6."
  tab.click("Accept the quote")
  wait(1m)
  expect cost(tab) == "$4,680" and evicted(tab) == []
}

test "the opening page's plan and quote say that nothing is evicted" {
  tab = open_page()
  expect promise(tab, "plan") == ["Nothing is evicted. Pick a step to preview it."]
  expect promise(tab, "quote") == ["Nothing else moves, and nothing is evicted."]
  tab.click("Preview")
  expect explanation(tab).ends_with("No other copy is disturbed.")
}

test "a warning leaves leaks out, so a leak can still evict a copy after the plan" {
  tab = open_page()
  tab.click("Pause")
  tab.click("Start a leak")
  tab.click("Leak in cache-1")
  expect promise(tab, "plan") == ["Nothing is evicted. Pick a step to preview it."]
  tab.click("Make these moves")
  for _ in 0..15 { tab.click("Step") }
  expect evicted(tab) == []
  earlier = events(tab).size
  tab.click("Step")
  expect events(tab)[earlier..]
    == ["crawler-1 was evicted from A3 for cache-1.", "crawler-1 started on A4."]
}

// Lets the scheduler finish, and returns the copies that it evicted meanwhile.
fn run_to_rest(tab: BrowserTab) -> Set<Text> {
  seen = events(tab).size
  tab.click("Resume")
  wait(1m)
  tab.click("Pause")
  Set.of(victims_in(events(tab)[seen..]))
}

// This reads only the names, so it doesn't depend on how the page words them.
test "whatever plan or quote she follows, it leads to just the extra evictions that it named" {
  set_time_limit(5m)
  var rng = random.new(1), kinds_seen = Set<(Text, Bool)>()
  for round in 0..24 {
    tab = open_page()
    tab.click("Pause")
    card = if round % 2 == 0 { "plan" } else { "quote" }
    if card == "quote" { tab.click("Fail Zone {["A", "B", "C"][rng.below(3)]}") }
    deploy(
      tab,
      1,
      6 + rng.below(4),
      16 + rng.below(12),
      priority: ["Batch", "Standard"][rng.below(2)],
    )
    if rng.chance(0.5) {
      deploy(tab, 2, 2 + rng.below(6), 8 + rng.below(20), priority: "Urgent")
    }

    tab.click("Explain app1-1")
    if tab.count(css(".{card} .primary")) == 0 {
      tab.close()
      continue
    }

    said = promise(tab, card).join(" ")
    named =
      said.replace(",", "").words().list().filter(word => word.has('-')).map(word => Text(word))
    tab.click(css(".{card} .primary"))
    if_followed = run_to_rest(tab)
    tab.click("Undo")
    if_not = run_to_rest(tab)
    extra = if_followed.keys().filter(name => not if_not.has(name))
    expect (round, named.sorted()) == (round, extra.sorted())
    expect said.contains("othing is evicted") == extra.is_empty()
    kinds_seen.add((card, extra.is_empty()))
    tab.close()
  }

  expect kinds_seen.size == 4
}
