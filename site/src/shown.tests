// Reads back what the debrief and the logbook show, for the page tests to share.
import test_tabs { BrowserTab, css }
import ./rules/slip { Slip }

// The figure that has this label at the head of the debrief.
pub fn figure(tab: BrowserTab, label: Str) -> Text {
  at = tab.texts(css(".figures dt")).find(label) else panic("no figure has that label")
  tab.texts(css(".figures dd"))[at]
}

pub fn cost(tab: BrowserTab, slip: Slip) -> Text {
  tab.texts(css("[data-slip={slip.name}] .cost small"))[0]
}

pub fn no_slip_has_a_cost(tab: BrowserTab) -> Bool {
  tab.texts(css("[data-slip] .cost small")) == List.filled(10, "0.0000 mol/L")
}

pub fn lost_slips(tab: BrowserTab) -> List<Text> { tab.texts(css(".lost + span strong")) }

pub fn hints(tab: BrowserTab) -> List<Text> {
  tab.click(css("[data-slip=arithmetic]"))
  tab.texts(css(".slip .alert"))
}

pub fn logbook_rows(tab: BrowserTab) -> List<Text> {
  tab.texts(css("tbody td")).chunks(tab.count(css("thead th"))).map(row => row.join(" | "))
}

pub fn logbook_column(tab: BrowserTab, heading: Str) -> List<Text> {
  at = tab.texts(css("thead th")).find(heading) else panic("no column has that heading")
  tab.texts(css("tbody td:nth-child({at + 1})"))
}

// Reads the open debrief's total and lost marks, and then goes to the logbook, which has to give
// the same for its only run.
pub fn marks(tab: BrowserTab) -> Text {
  total = figure(tab, "Marks")
  var lost = lost_slips(tab)
  if tab.is_visible("Agreement mark lost") { lost.push("Agreement") }
  expect tab.is_visible("Agreement mark kept") == not lost.has("Agreement")
  expect total == "{11 - lost.size} of 11" and not tab.screen().contains("no mark")

  lost_on: Text = if lost.is_empty() { "Nothing" } else { lost.join(", ") }
  tab.click("Logbook")
  expect logbook_column(tab, "Marks") == ["{11 - lost.size}"]
  expect logbook_column(tab, "Marks lost on") == [lost_on]
  "{total}, lost on {lost_on}"
}
