import test_tabs { BrowserTab, wait }
import ./student { click_each, open_sample, read_lens, take_reading }

with test_tabs

// Presses a button at the bench, comes back to the lens, and returns whether the meniscus moved.
fn moves_meniscus(tab: BrowserTab, button: Str) -> Bool {
  before = read_lens(tab)
  tab.click(button)
  wait(1s)
  tab.click("Read the burette")
  read_lens(tab) != before
}

test "the first reading is rubbed out by whatever moves the meniscus, and by nothing else" {
  set_time_limit(120s)
  tab = open_sample(102)
  click_each(tab, ["Fill with alkali", "One drop", "Pipette in the acid", "Read the burette"])
  tab.type("First reading", "2.05")
  tab.click("Back")
  button = each(
    "One drop",
    "Drip",
    "Trickle",
    "Stream",
    "Fill with alkali",
    "Take out the funnel",
    "Rinse with acid: pipette",
    "Pipette in the acid",
    "Add indicator",
  )
  has_moved = moves_meniscus(tab, button)
  expect tab.value("First reading") == if has_moved { "" } else { "2.05" }
}

test "moving the meniscus rubs out the final reading and the answer, but not the first reading" {
  set_time_limit(120s)
  tab = open_sample(102)
  click_each(tab, ["Fill with alkali", "Pipette in the acid"])
  take_reading(tab, "First reading")
  tab.click("One drop")
  take_reading(tab, "Final reading")
  tab.type("Concentration of the acid", "0.0002")
  click_each(tab, ["Back", "Back to the tap"])
  button = each(
    "One drop",
    "Drip",
    "Trickle",
    "Stream",
    "Swirl",
    "Wash down",
    "Add indicator",
    "Take out the funnel",
  )
  has_moved = moves_meniscus(tab, button)
  expect tab.value("Final reading") == if has_moved { "" } else { "2.05" }

  tab.type("Final reading", "9")
  tab.click("Work it out")
  expect tab.value("Concentration of the acid") == if has_moved { "" } else { "0.0002" }
  expect tab.value("First reading") == "2.00"
}
