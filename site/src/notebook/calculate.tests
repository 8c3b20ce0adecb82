import test_tabs { BrowserTab, css }
import ../rules/fixtures { careful_run }
import ../shown { marks, no_slip_has_a_cost }
import ../student {
  click_each, hand_in, open_sample, prepare_carefully, read_lens, resume, run_tap, take_reading,
}

with test_tabs

// A stream runs at 2 mL a second, so the readings are 3.00 mL and 7.00 mL.
fn at_calculation() -> BrowserTab {
  tab = open_sample(102)
  prepare_carefully(tab)
  take_reading(tab, "First reading")
  run_tap(tab, "Stream", 2s)
  take_reading(tab, "Final reading")
  tab
}

test "the calculation starts from the readings that were written down" {
  tab = at_calculation()
  expect tab.value("First reading") == "3.00" and tab.value("Final reading") == "7.00"
  expect tab.is_visible("HCl + NaOH → NaCl + H₂O")
}

test "the mark for agreement is mentioned, and a run can be handed in without it" {
  is_repeat = each(false, true)
  tab = resume(careful_run(if is_repeat { [490, 476] } else { [476] }), :calculate)
  expect tab.is_visible("There's a mark for using two or more titers that agree to within 0.10 mL.")
  if is_repeat { tab.click("Titration 2") }
  hand_in(tab, "0.0952")
  expect no_slip_has_a_cost(tab)
  expect marks(tab) == "10 of 11, lost on Agreement"
}

test "the calculating step says how far the working may be rounded" {
  tab = resume(careful_run(if each(true, false) { [476, 477] } else { [476] }), :calculate)
  expect tab.has_text(
    css(".step"),
    "Keep a mean titer to at least two decimals, and round nothing else until the answer.",
  )
}

test "a report that's unfinished or upside down isn't handed in" {
  tab = at_calculation()
  tab.click("Hand it in")
  expect tab.has_text(css(".step .alert"), "Write the concentration")
  tab.type("Concentration of the acid", "0.0152")
  tab.type("Final reading", "2")
  tab.click("Hand it in")
  expect tab.has_text(css(".step .alert"), "has to be larger")
  expect tab.stored(:local, "logbook") is none

  tab.type("Final reading", "7")
  tab.click("Hand it in")
  expect tab.stored(:local, "logbook") is not none
}

test "going back for another drop rubs out the final reading and the answer" {
  tab = at_calculation()
  tab.type("Concentration of the acid", "0.0152")
  tab.click("Back")
  expect tab.value("Final reading") == "7.00"
  click_each(tab, ["Back to the tap", "One drop", "Read the burette"])
  expect tab.value("Final reading") == "" and read_lens(tab) == "7.05"
  tab.type("Final reading", "7.05")
  tab.press("enter")
  expect tab.value("Concentration of the acid") == ""
}

test "a look back at the tap, with no drop let out, keeps the final reading and the answer" {
  tab = at_calculation()
  tab.type("Concentration of the acid", "0.0160")
  click_each(tab, ["Back", "Back to the tap", "Swirl", "Read the burette"])
  expect tab.value("Final reading") == "7.00"
  tab.click("Work it out")
  expect tab.value("Concentration of the acid") == "0.0160"
}
