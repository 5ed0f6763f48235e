// Ways for the page tests to open the page and use it. reading.tests has the ways to read it.
import test_tabs { BrowserTab, css, open_blank_tab, wait }

// Motion is turned off, since a band can't be clicked while it's flying to its machine.
pub fn open_page() -> BrowserTab {
  tab = open_blank_tab()
  tab.set_reduced_motion(true)
  tab.visit("/")
  tab
}

pub fn open_scenario(title: Str) -> BrowserTab {
  tab = open_page()
  choose_scenario(tab, title)
  tab
}

pub fn choose_scenario(tab: BrowserTab, title: Str) {
  tab.click(css(".scenario"))
  tab.click(css("[role=menuitemradio]", text: title))
}

pub fn add_machine(tab: BrowserTab, size: Str, zone: Str) {
  tab.click("Add a machine to Zone {zone}")
  position = ["Small", "Memory", "Compute", "Large"].find(size) else panic("there's no such size")
  tab.click(css("[role=menuitem]:nth-of-type({position + 1})"))
}

// Sets the sliders of whichever form is open.
pub fn choose_size(tab: BrowserTab, cores: Int, gib: Int) {
  tab.type("Cores for each copy", "{cores}")
  tab.type("GiB for each copy", "{gib}")
}

// Opens the form for a new workload and fills it in, but doesn't confirm it.
pub fn draft_workload(tab: BrowserTab, copies: Int, cores: Int, gib: Int) {
  tab.click("Add a workload")
  choose_size(tab, cores, gib)
  tab.type(css("dialog [aria-label=Copies]"), "{copies}")
}

// Deploys a workload, and lets the scheduler finish unless it's paused.
pub fn deploy(
  tab: BrowserTab,
  copies: Int,
  cores: Int,
  gib: Int,
  priority: Str = "Standard",
  stays_apart: Bool = false,
) {
  draft_workload(tab, copies, cores, gib)
  tab.type(css("dialog select"), priority)
  if stays_apart { tab.click("Keep its copies in separate zones") }
  tab.click("Deploy")
  wait(10s)
}
