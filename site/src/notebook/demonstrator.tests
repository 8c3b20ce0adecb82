import test_tabs { css, wait }
import ../rules/fixtures { careful_run }
import ../student { click_each, open_sample, prepare_carefully, resume, run_tap, take_reading }

test "the demonstrator is silent until asked, and then follows the bench" with test_tabs {
  tab = open_sample(102)
  advice_line = css(".advice")
  expect not tab.has_text(advice_line, "Rinse the burette")
  tab.click("Talk me through it")
  expect tab.has_text(advice_line, "Rinse the burette")

  click_each(tab, ["Rinse with alkali: burette", "Fill with alkali", "Take out the funnel"])
  expect tab.has_text(advice_line, "See the bubble")
  tab.click("Stream")
  wait(1s)
  expect tab.has_text(advice_line, "close the tap")

  click_each(tab, ["Pipette in the acid", "Read the burette"])
  expect tab.has_text(advice_line, "Go back a step first. The flask has the wrong amount of acid")
  tab.click("Back")
  take_reading(tab, "First reading")
  tab.click("Read the burette")
  expect tab.has_text(advice_line, "isn't pink yet")
}

test "the first titration is a quick rough one, and the next slows down near its titer"
    with test_tabs {
  tab = resume(careful_run([470]), :titrate)
  advice_line = css(".advice")
  tab.click("Talk me through it")
  expect tab.has_text(advice_line, "quick rough titration. Let it stream")
  run_tap(tab, "Stream", 500ms)
  expect tab.has_text(advice_line, "near enough for a rough titer")
  take_reading(tab, "Final reading")
  expect tab.has_text(advice_line, "so titrate again")

  click_each(tab, ["Titrate again", "Fill with alkali", "Take out the funnel"])
  expect tab.has_text(advice_line, "the last titration's film")
  click_each(tab, ["Rinse with water: flask", "Pipette in the acid", "Add indicator"])
  take_reading(tab, "First reading")
  expect tab.has_text(advice_line, "Your rough titer was 24.50 mL. Let it stream")
  run_tap(tab, "Stream", 10s)
  tab.click("Wash down")
  expect tab.has_text(advice_line, "nearing your rough titer of 24.50 mL")
  run_tap(tab, "Trickle", 7500ms)
  expect tab.has_text(advice_line, "One drop at a time")
  tab.click("One drop")
  expect tab.has_text(advice_line, "That's the end point")
  take_reading(tab, "Final reading")
  expect tab.has_text(advice_line, "until two careful titers agree within 0.10 mL.")
}

test "nobody is told to go by a wild rough titer, or to do a seventh titration" with test_tabs {
  tab = resume(careful_run([900, 1, 1, 1, 1, 1]), :titrate)
  tab.click("Talk me through it")
  expect tab.has_text(css(".advice"), "too far out to go by")
  take_reading(tab, "Final reading")
  expect tab.has_text(css(".advice"), "Tick the careful titers that agree best")
}

test "on a laptop, Tab brings the way onward out from under the advice" with test_tabs {
  tab = open_sample(102)
  tab.resize(1280, 720)
  tab.click("Talk me through it")
  prepare_carefully(tab)
  tab.press("tab")
  expect tab.is_focused("Read the burette")
  expect not tab.bounding_box("Read the burette").overlaps(tab.bounding_box(css("aside")))
}

test "nothing covers a control that Tab reaches, at any step or size of screen" with test_tabs {
  set_time_limit(120s)
  (width, height) = each((1280, 720), (1024, 600), (780, 400), (360, 640))
  tab = open_sample(102)
  tab.resize(width, height)
  click_each(tab, ["Talk me through it", "Fill with alkali", "Pipette in the acid"])
  for (field, onward) in [
    ("", "Read the burette"),
    ("First reading", "Put the flask under the tap"),
    ("", "Read the burette"),
    ("Final reading", "Work it out"),
    ("", "Back"),
  ] {
    tab.focus(css("#step-heading"))
    for key in ["tab", "shift+tab"] {
      tab.press(key)
      expect tab.count(css(".step :focus")) == 1
      while tab.count(css(".step :focus")) == 1 {
        control = tab.bounding_box(css(":focus"))
        expect not tab.bounding_boxes(css("aside, .scene")).any(cover => cover.overlaps(control))
        tab.press(key)
      }
    }

    if field != "" { tab.type(field, "2") }
    tab.press_in(onward, "enter")
  }
}
