// Ways for the page tests to open the page and read it.
import test_tabs { BrowserTab, css, open_blank_tab, wait }

pub fn on_machine(tab: BrowserTab, machine: Str, selector: Str) -> List<Text> {
  tab.texts(css("[data-machine={machine}] {selector}"))
}

// The names in a machine's picture, from the bottom up.
pub fn copies_on(tab: BrowserTab, machine: Str) -> List<Text> {
  on_machine(tab, machine, ".copy .name")
}

pub fn verdict_of(tab: BrowserTab, machine: Str) -> List<Text> {
  on_machine(tab, machine, ".verdict > *")
}

pub fn headline(tab: BrowserTab) -> Text { tab.texts(css(".headline")).join("") }

pub fn band(name: Str) -> Text { css(".copy[aria-label={name}]") }

// The log, with the earliest event first.
pub fn events(tab: BrowserTab) -> List<Text> { tab.texts(css(".activity li")).reversed() }

pub fn explanation(tab: BrowserTab) -> Text { tab.texts(css(".explanation")).join("") }

pub fn row_of(tab: BrowserTab, name: Str) -> List<Text> {
  tab.texts(css("tr:has([aria-label='Delete {name}']) > :not(:last-child)"))
}

pub fn cost(tab: BrowserTab) -> Text { tab.texts(css(".bill b")).join("") }

pub fn machines_in(tab: BrowserTab, zone: Str) -> List<Text> {
  tab.texts(css("[aria-label='Zone {zone}'] .machine h3"))
}

pub fn add_machine(tab: BrowserTab, size: Str, zone: Str) {
  tab.click("Add a machine to Zone {zone}")
  position = ["Small", "Memory", "Compute", "Large"].find(size) else panic("there's no such size")
  tab.click(css("[role=menuitem]:nth-of-type({position + 1})"))
}

// Motion is turned off, since a band can't be clicked while it's flying to its machine.
pub fn open_page() -> BrowserTab {
  tab = open_blank_tab()
  tab.set_reduced_motion(true)
  tab.visit("/")
  tab
}

// Deploys a workload, and lets the scheduler finish.
pub fn deploy(
  tab: BrowserTab,
  copies: Int,
  cores: Int,
  gib: Int,
  priority: Str = "Standard",
  stays_apart: Bool = false,
) {
  tab.click("Add a workload")
  tab.type("Cores for each copy", "{cores}")
  tab.type("GiB for each copy", "{gib}")
  tab.type(css("dialog [aria-label=Copies]"), "{copies}")
  tab.type(css("dialog select"), priority)
  if stays_apart { tab.click("Keep its copies in separate zones") }
  tab.click("Deploy")
  wait(10s)
}

pub fn open_scenario(title: Str) -> BrowserTab {
  tab = open_page()
  choose_scenario(tab, title)
  tab
}

pub fn choose_scenario(tab: BrowserTab, title: Str) {
  tab.click(css(".scenario"))
  tab.click(css("[role=menuitemradio]", text: title))
}
