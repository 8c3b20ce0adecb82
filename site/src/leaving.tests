import test_tabs { BrowserTab, open_blank_tab }
import ./rules/fixtures { careful_run }
import ./student { click_each, open_sample, results, resume, take_reading }

with test_tabs

// Closes the tab, and returns whether the browser asked first.
fn asks_on_closing(tab: BrowserTab) -> Bool {
  expect tab.browser_messages().is_empty()
  tab.close()
  open_blank_tab().browser_messages() == ["Leave site?"]
}

test "closing the tab with two titrations finished asks first" {
  expect asks_on_closing(resume(careful_run([476, 477]), :calculate))
}

// Takes a run of two titrations a step further, and returns whether there's then one to lose.
fn go_on(tab: BrowserTab, step: Int) -> Bool {
  match step {
    0 | 6 => click_each(tab, ["Fill with alkali", "Pipette in the acid"])
    1 | 7 => tab.click("Read the burette")
    2 | 8 => {
      tab.type("First reading", "2.00")
      tab.click("Put the flask under the tap")
    }
    3 | 9 => click_each(tab, ["One drop", "Read the burette"])
    4 | 10 => {
      tab.type("Final reading", "2.05")
      tab.click("Work it out")
    }
    5 => tab.click("Titrate again")
    else => {
      tab.type("Concentration of the acid", "0.0002")
      click_each(tab, ["Titration 1", "Hand it in"])
    }
  }

  2 <= step <= 10
}

test "leaving asks first from when a titration begins until the hand-in, on any screen" {
  set_time_limit(120s)
  tab = open_sample(345)
  var has_run_to_lose = false
  for step in 0..each(0..=12) { has_run_to_lose = go_on(tab, step) }
  click_each(tab, ["Logbook", each("Bench", "Debrief", "Logbook")])
  expect asks_on_closing(tab) == has_run_to_lose
}

test "leaving stops asking once a new sample is started, but not if that's canceled" {
  (tab, button) = (resume(careful_run([476, 477]), :titrate), each("Start", "Cancel"))
  click_each(tab, ["New sample", button])
  expect asks_on_closing(tab) == (button == "Cancel")
}

test "leaving asks first in the run after a hand-in" {
  tab = resume(careful_run([476]), :calculate)
  tab.type("Concentration of the acid", "0.0952")
  click_each(tab, ["Hand it in", "Back to the bench", "Fill with alkali", "Pipette in the acid"])
  take_reading(tab, "First reading")
  expect asks_on_closing(tab)
}

test "a reload in the middle of a run asks first, and loses nothing" {
  tab = resume(careful_run([476, 477]), :calculate)
  tab.reload()
  expect tab.browser_messages() == ["Leave site?"]
  expect results(tab) == ["2.00 25.80 23.80", "1.05 24.90 23.85"]
}
