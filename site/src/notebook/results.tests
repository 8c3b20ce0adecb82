import test_tabs { BrowserTab, css }
import ../rules/fixtures { careful_run }
import ../shown { figure }
import ../student {
  click_each, hand_in, observation, read_lens, results, resume, run_tap, take_reading, ticks,
}

with test_tabs

fn prepare_again(tab: BrowserTab) {
  click_each(tab, ["Titrate again", "Rinse with water: flask", "Fill with alkali"])
  click_each(tab, ["Take out the funnel", "Pipette in the acid", "Add indicator"])
}

// This lets out 476 drops.
fn titrate_quickly(tab: BrowserTab) {
  run_tap(tab, "Stream", 11s)
  tab.click("Wash down")
  run_tap(tab, "Stream", 900ms)
}

test "a rough titration and two repeats are handed in as one run, and reloads lose nothing" {
  set_time_limit(120s)
  tab = resume(careful_run([490]), :calculate)
  prepare_again(tab)
  take_reading(tab, "First reading")
  titrate_quickly(tab)
  take_reading(tab, "Final reading")
  prepare_again(tab)
  take_reading(tab, "First reading")
  titrate_quickly(tab)
  tab.reload()
  expect results(tab) == ["2.00 26.50 24.50", "1.05 24.85 23.80"]
  tab.click("One drop")
  take_reading(tab, "Final reading")
  expect results(tab) == ["2.00 26.50 24.50", "1.05 24.85 23.80", "1.05 24.90 23.85"]
  expect ticks(tab) == [false, false, false]

  hand_in(tab, "0.0953")
  expect tab.texts(css(".step .alert")) == ["Tick at least one titer to use."]
  expect tab.stored(:local, "logbook") is none

  click_each(tab, ["Titration 1", "Titration 2", "Titration 3", "Titration 1"])
  tab.reload()
  expect ticks(tab) == [false, true, true]
  tab.click("Hand it in")
  expect figure(tab, "Marks") == "11 of 11"
  expect tab.texts(css(".use")) == ["left out", "chosen", "chosen"]

  tab.click("Back to the bench")
  expect results(tab).is_empty() and tab.texts(css(".state"))[2] == "Wet with water"
}

test "another titration is offered once both readings are valid, and not after the sixth" {
  set_time_limit(120s)
  count = each(1, 5, 6)
  tab = resume(careful_run(List.filled(count, 20)), :final_reading)
  for final in ["", "pink", "1.05"] {
    tab.type("Final reading", final)
    expect not tab.is_visible("Titrate again")
  }

  tab.type("Final reading", "3")
  expect tab.is_visible("Titrate again") == (count < 6)
  tab.click("Work it out")
  expect tab.is_visible("Titrate again") == (count < 6)
  expect tab.count(css(".step [type=checkbox]")) == if count == 1 { 0 } else { count }
}

test "the results table is at every step, with what was written and not what was true" {
  tab = resume(careful_run([490]), :calculate)
  tab.type("Final reading", "30")
  tab.type("Concentration of the acid", "0.112")
  prepare_again(tab)
  for (field, onward) in [
    ("", "Read the burette"),
    ("First reading", "Put the flask under the tap"),
    ("", "Read the burette"),
    ("Final reading", "Work it out"),
  ] {
    expect results(tab) == ["2.00 30.00 28.00"]
    if field != "" {
      expect tab.value(field) == ""
      tab.type(field, if field == "First reading" { "7" } else { "9" })
    }

    tab.click(onward)
  }

  tab.type("First reading", "8")
  expect results(tab) == ["2.00 30.00 28.00", "8.00 9.00 1.00"]
  expect tab.value("Concentration of the acid") == ""
}

test "a repeat begins on the bench that was left, with its low burette and its film" {
  tab = resume(careful_run([900]), :calculate)
  tab.click("Titrate again")
  tab.reload()
  expect tab.texts(css(".state"))
    == ["Running low", "Wet with acid", "Wet with a colorless film from the last titration"]
  tab.click("New sample")
  expect tab.is_visible("This pours away the run that you're in the middle of.")
  click_each(tab, ["Cancel", "Read the burette"])
  expect tab.is_visible("Fill the burette first, to above its 10 mL mark.")

  click_each(tab, ["Fill with alkali", "Take out the funnel", "Pipette in the acid"])
  take_reading(tab, "First reading")
  expect observation(tab) == "The flask is colorless." and read_lens(tab) == "1.05"
}

test "on a small phone, the refusal of no ticks is in sight with all six titers" {
  tab = resume(careful_run([490, 476, 477, 478, 479, 480]), :calculate)
  tab.resize(360, 640)
  tab.click("Hand it in")
  scene = tab.bounding_box(css(".scene"))
  boxes = tab.bounding_boxes(css(".results label, .step > label, .step .alert"))
  expect boxes.size == 8 and not tab.overflows_horizontally(css("html"))
  expect boxes.all(box => box.y >= 0.0 and box.y + box.height <= 640.0 and not box.overlaps(scene))
}

test "ticks stay on titrating again, and another drop rubs out just its own titration's" {
  set_time_limit(120s)
  tab = resume(careful_run([476, 477]), :calculate)
  click_each(tab, ["Titration 1", "Titration 2"])
  prepare_again(tab)
  take_reading(tab, "First reading")
  run_tap(tab, "Trickle", 47600ms)
  expect take_reading(tab, "Final reading") == "24.85"
  expect ticks(tab) == [true, true, false]

  tab.click("Titration 3")
  expect ticks(tab) == [true, true, true]
  click_each(tab, ["Back", "Back to the tap", "One drop"])
  expect take_reading(tab, "Final reading") == "24.90"
  expect ticks(tab) == [true, true, false]

  hand_in(tab, "0.0953")
  expect figure(tab, "Marks") == "11 of 11"
  expect tab.texts(css(".use")) == ["chosen", "chosen", "left out"]
}

test "a row leaves the table while its readings are out of order, and comes back with its tick" {
  tab = resume(careful_run([476, 477]), :calculate)
  click_each(tab, ["Titration 1", "Titration 2"])
  tab.type("Concentration of the acid", "0.0953")
  tab.type("Final reading", "1")
  expect results(tab) == ["2.00 25.80 23.80"] and not tab.is_visible("Titrate again")
  tab.click("Hand it in")
  expect tab.has_text(css(".step .alert"), "The final reading has to be larger than the first.")

  tab.type("Final reading", "24.90")
  expect ticks(tab) == [true, true] and tab.is_visible("Titrate again")
  tab.click("Hand it in")
  expect figure(tab, "Marks") == "11 of 11"
}
