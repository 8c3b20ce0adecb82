import test_tabs { css }
import ./shown { cost, figure, marks }
import ./student {
  click_each, drip_until_pink, hand_in, observation, open_sample, run_tap, take_reading,
}

test "README.md's example runs as shown, even if the stream is a little mistimed" with test_tabs {
  set_time_limit(120s)
  tab = open_sample(345)
  click_each(tab, ["Rinse with alkali: burette", "Fill with alkali", "Take out the funnel"])
  click_each(tab, ["Rinse with acid: pipette", "Pipette in the acid", "Add indicator"])
  expect take_reading(tab, "First reading") == "1.05"

  run_tap(tab, "Stream", each(10s, 11s, 12s))
  tab.click("Wash down")
  drip_until_pink(tab)
  expect observation(tab) == "The whole flask is faint pink."
  expect take_reading(tab, "Final reading") == "25.25"
  hand_in(tab, "0.0968")

  expect tab.texts(css("h2")) == ["Your answer was 1.89% too high"]
  expect figure(tab, "The truth") == "0.0950 mol/L" and cost(tab, :bubble) == "+0.0016 mol/L"
  expect tab.has_text(css(".entry", showing: "Whole drops"), "+0.0002 mol/L")
  expect tab.texts(css(".slip h3")) == ["Air in the tip"]
  expect marks(tab) == "9 of 11, lost on Air in the tip, Agreement"
}
