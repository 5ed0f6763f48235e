// Ways for the page tests to read the page. acting.tests has the ways to use it.
import test_tabs { BrowserTab, css }

pub fn on_machine(tab: BrowserTab, machine: Str, selector: Str) -> List<Text> {
  tab.texts(css("[data-machine={machine}] {selector}"))
}

// The names in a machine's picture, from the bottom up.
pub fn copies_on(tab: BrowserTab, machine: Str) -> List<Text> {
  on_machine(tab, machine, ".copy .name")
}

pub fn verdict_of(tab: BrowserTab, machine: Str) -> List<Text> {
  on_machine(tab, machine, ".verdict > *")
}

pub fn headline(tab: BrowserTab) -> Text { tab.texts(css(".headline")).join("") }

pub fn band(name: Str) -> Text { css(".copy[aria-label={name}]") }

// The log, with the earliest event first.
pub fn events(tab: BrowserTab) -> List<Text> { tab.texts(css(".activity li")).reversed() }

pub fn explanation(tab: BrowserTab) -> Text { tab.texts(css(".explanation")).join("") }

pub fn row_of(tab: BrowserTab, name: Str) -> List<Text> {
  tab.texts(css("tr:has([aria-label='Delete {name}']) > :not(:last-child)"))
}

pub fn cost(tab: BrowserTab) -> Text { tab.texts(css(".bill b")).join("") }

pub fn machines_in(tab: BrowserTab, zone: Str) -> List<Text> {
  tab.texts(css("[aria-label='Zone {zone}'] .machine h3"))
}

pub fn waiting(tab: BrowserTab) -> List<Text> { tab.texts(css(".queue button")) }

// The size and priority of the copy that's being explained.
pub fn facts(tab: BrowserTab) -> List<Text> { tab.texts(css(".facts .badge")) }

pub fn plan_steps(tab: BrowserTab) -> List<Text> { tab.texts(css(".step-text")) }

// The quote's heading, and then each machine and its copies.
pub fn quote(tab: BrowserTab) -> List<Text> { tab.texts(css(".quote :is(h3, .order, .covered)")) }

pub fn left_out(tab: BrowserTab) -> List<Text> { tab.texts(css(".left-out p")) }
