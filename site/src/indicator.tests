// What forgetting the indicator does, at the bench and in the debrief.
import test_tabs { css, wait }
import ./rules/fixtures { careful_run, careful_titration, drips, one_row, sample_345 }
import ./shown { cost, figure, logbook_rows, marks, no_slip_has_a_cost }
import ./student {
  click_each, observation, open_debrief, open_sample, resume, run_tap, take_reading,
}

with test_tabs

test "without indicator the end point passes unseen, until some is added" {
  tab = open_sample(102)
  click_each(tab, ["Fill with alkali", "Pipette in the acid"])
  take_reading(tab, "First reading")
  run_tap(tab, "Stream", 15s)
  expect observation(tab) == "The flask is colorless."
  tab.click("Add indicator")
  expect observation(tab) == "The whole flask is deep magenta."
}

test "a film with alkali to spare turns pink once it has indicator" {
  tab = resume(careful_run([900]), :calculate)
  click_each(tab, ["Titrate again", "Add indicator"])
  expect tab.texts(css(".state"))[2]
    == "Wet with a pink film from the last titration, 2 drops of indicator"
}

test "an unrinsed flask stays colorless, and loses the end point, until it gets indicator of its own" {
  set_time_limit(120s)
  tab = resume(careful_run([476]), :calculate)
  click_each(tab, ["Talk me through it", "Titrate again", "Fill with alkali"])
  click_each(tab, ["Take out the funnel", "Pipette in the acid"])
  take_reading(tab, "First reading")
  tab.click("Trickle")
  wait(47s)
  expect observation(tab) == "The flask is colorless."
  for _ in 470..476 {
    tab.click("One drop")
    expect observation(tab) == "The flask is colorless."
    expect tab.texts(css(".advice")) == ["Add indicator, or there will be nothing to see."]
  }

  adds_indicator = each(false, true)
  if adds_indicator {
    tab.click("Add indicator")
    expect observation(tab).starts_with("The whole flask is")
  }

  expect take_reading(tab, "Final reading") == "24.85"
  tab.type("Concentration of the acid", "0.0952")
  click_each(tab, ["Titration 1", "Titration 2", "Hand it in"])
  expect cost(tab, :flask_rinse) == "−0.0001 mol/L" and cost(tab, :end_point) == "+0.0001 mol/L"
  expect tab.is_visible("Titration 2: With no indicator, it could never turn pink.")
    != adds_indicator
  expect marks(tab)
    == if adds_indicator { "11 of 11, lost on Nothing" } else { "10 of 11, lost on End point" }
}

test "counting out the right drops with no indicator costs nothing, but loses the end point" {
  blind = careful_titration(sample_345, drips(476), forgetting: :add_indicator)
  tab = open_debrief(blind, one_row(2.00, 25.80, 0.0952))
  expect no_slip_has_a_cost(tab)
  expect figure(tab, "Marks") == "9 of 11"
  expect tab.texts(css(".slip h3")) == ["End point"]
  expect tab.has_text(css(".waterfall > small"), "no indicator")
  tab.click("Logbook")
  expect logbook_rows(tab)
    == ["Run 1 | 345 | 23.80 | 1 of 1 | Can't be checked | +0.21% | 9 | End point, Agreement"]
}

test "an overshoot with no indicator loses the end point's mark just once" {
  blind = careful_titration(sample_345, drips(478), forgetting: :add_indicator)
  tab = open_debrief(blind, one_row(2.00, 25.90, 0.0956))
  expect cost(tab, :end_point) == "+0.0004 mol/L"
  expect figure(tab, "Marks") == "9 of 11"
}

test "a titration whose indicator went in late is marked by its titer" {
  blind_drops = each(400, 476)
  titrating = drips(blind_drops) + [:add_indicator] + drips(476 - blind_drops)
  titration = careful_titration(sample_345, titrating, forgetting: :add_indicator)
  tab = open_debrief(titration, one_row(2.00, 25.80, 0.0952))
  expect figure(tab, "Marks") == "10 of 11"
  expect tab.texts(css(".slip h3")) == ["Burette rinse"]
}
