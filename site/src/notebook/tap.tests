import test_tabs { BrowserTab, css, wait }
import ../student {
  click_each, number_at, open_sample, prepare_carefully, read_lens, run_tap, take_reading,
}

with test_tabs

test "a stream clears the bubble, and the same button closes the tap" {
  tab = open_sample(102)
  tab.click("Fill with alkali")
  tab.click("One drop")
  expect tab.count(css(".bubble")) == 1 and tab.count(css(".drop")) == 1
  tab.click("Stream")
  wait(1s)
  expect tab.count(css(".bubble")) == 0 and tab.count(css(".jet")) == 1

  tab.click("Close tap")
  surface = tab.attribute(css(".column"), "y")
  wait(5s)
  expect tab.attribute(css(".column"), "y") == surface and tab.count(css(".jet")) == 0
}

test "the tap closes by itself when there's nothing to run" {
  tab = open_sample(102)
  tab.click("Stream")
  wait(1s)
  expect tab.count(css(".toast")) == 1
    and tab.is_visible("The burette has no alkali above its 50 mL mark.")
  expect not tab.is_visible("Close tap")
}

test "the tap isn't left running behind a dialog" {
  tab = open_sample(102)
  tab.click("Fill with alkali")
  tab.click(css(".tap-target"))
  expect tab.is_visible("Close tap")
  tab.click("New sample")
  tab.click("Cancel")
  expect not tab.is_visible("Close tap")
}

test "coming back to the bench doesn't show a drop that never fell" {
  tab = open_sample(102)
  for button in ["Fill with alkali", "One drop", "Logbook", "Bench"] { tab.click(button) }
  expect tab.count(css(".drop")) == 0
}

test "the titration's first drop is seen to fall after a look at the logbook" {
  tab = open_sample(102)
  click_each(tab, ["Fill with alkali", "Pipette in the acid", "One drop", "Logbook", "Bench"])
  take_reading(tab, "First reading")
  tab.click("One drop")
  expect tab.count(css(".drop")) == 1
}

test "back at the bench, just the new drops are drawn, however their count starts again" {
  set_time_limit(120s)
  tab = open_sample(102)
  click_each(tab, ["Fill with alkali", "Pipette in the acid"])
  for _ in 0..each(0, 2) { tab.click("One drop") }
  if each(false, true) { tab.reload() } else { click_each(tab, ["Logbook", "Bench"]) }
  match each("carry on", "begin", "start again") {
    "begin" => _ = take_reading(tab, "First reading")
    "start again" => click_each(tab, ["New sample", "Start", "Fill with alkali"])
    else => {}
  }

  for drops in 1..=3 {
    tab.click("One drop")
    expect tab.count(css(".drop")) == drops
  }
}

test "four seconds of stream take the column from 2 mL down to the 10 mL mark" {
  tab = open_sample(102)
  tab.click("Fill with alkali")
  tab.click("Take out the funnel")
  run_tap(tab, "Stream", 4s)

  // The scale is drawn from -430 to -100.
  expect number_at(tab, ".column", "y") == -364.0 and tab.count(css(".mark[d^='M-13 -364']")) == 1
}

fn level_after_clicking_tap(tab: BrowserTab) -> Text {
  tab.click(css(".tap-target"))
  wait(1s)
  read_lens(tab)
}

test "the drawn tap stays shut while readings are being taken or worked from" {
  tab = open_sample(102)
  prepare_carefully(tab)
  tab.click("Read the burette")
  tab.type("Height of your eye", "0")
  expect level_after_clicking_tap(tab) == "3.00"

  tab.type("First reading", "3.00")
  tab.click("Put the flask under the tap")
  expect level_after_clicking_tap(tab) == "3.50"

  tab.click("Read the burette")
  expect level_after_clicking_tap(tab) == "3.50"
  tab.type("Final reading", "3.50")
  tab.click("Work it out")
  expect level_after_clicking_tap(tab) == "3.50"
}
