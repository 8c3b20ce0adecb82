import test_tabs { css, wait }
import ../student { click_each, open_sample, prepare_carefully, take_reading }

test "the demonstrator is silent until asked, and then follows the bench" with test_tabs {
  tab = open_sample(102)
  advice_line = css(".advice")
  expect not tab.has_text(advice_line, "Rinse the burette")
  tab.click("Talk me through it")
  expect tab.has_text(advice_line, "Rinse the burette")

  click_each(tab, ["Rinse with alkali: burette", "Fill with alkali", "Take out the funnel"])
  expect tab.has_text(advice_line, "See the bubble")
  tab.click("Stream")
  wait(1s)
  expect tab.has_text(advice_line, "close the tap")

  click_each(tab, ["Pipette in the acid", "Read the burette"])
  expect tab.has_text(advice_line, "Go back a step first. The flask has the wrong amount of acid")
  tab.click("Back")
  take_reading(tab, "First reading")
  tab.click("Read the burette")
  expect tab.has_text(advice_line, "isn't pink yet")
}

test "on a laptop, Tab brings the way onward out from under the advice" with test_tabs {
  tab = open_sample(102)
  tab.resize(1280, 720)
  tab.click("Talk me through it")
  prepare_carefully(tab)
  tab.press("tab")
  expect tab.is_focused("Read the burette")
  expect not tab.bounding_box("Read the burette").overlaps(tab.bounding_box(css("aside")))
}
