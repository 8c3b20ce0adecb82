import test_tabs { css, open_tab }
import ./student { click_each, open_sample, open_sloppy_debrief, prepare_carefully, take_reading }

with test_tabs

test "the page opens on wet glassware" {
  tab = open_tab("/")
  expect tab.texts(css(".state")) == ["Wet with water", "Wet with water", "Wet with water"]
  expect tab.count(css(".rinse-water")) == 7 and tab.count(css(".pipette-water")) == 4
}

test "each move shows in the notebook and on the bench" {
  tab = open_tab("/")
  tab.click("Rinse with alkali: burette")
  tab.click("Rinse with acid: pipette")
  expect tab.texts(css(".state")) == ["Wet with alkali", "Wet with acid", "Wet with water"]
  expect tab.count(css(".rinse-water")) == 0 and tab.count(css(".pipette-water")) == 0

  for move in ["Fill with alkali", "Pipette in the acid", "Add indicator"] { tab.click(move) }
  expect tab.texts(css(".state"))
    == ["Filled with alkali", "Wet with acid", "25.00 mL of acid, 2 drops of indicator"]
  expect tab.count(css(".bubble")) == 1 and tab.count(css(".funnel .bead")) == 5

  tab.click("Take out the funnel")
  tab.click("Rinse with acid: flask")
  expect tab.count(css(".funnel")) == 0 and tab.texts(css(".state"))[2] == "Wet with acid"
}

test "a move that's made twice is refused with a reason" {
  tab = open_tab("/")
  tab.click("Pipette in the acid")
  tab.click("Pipette in the acid")
  expect tab.is_visible("The flask already has its acid. Rinse it if you want to start again.")
}

test "a new sample warns of unfinished work, and Cancel keeps it" {
  tab = open_sample(101)
  warning = "This pours away the run that you're in the middle of."
  expect tab.texts(css(".sample")) == ["Sample 101: how strong is this sulfuric acid?"]
  tab.click("Fill with alkali")
  tab.click("New sample")
  expect tab.is_visible(warning)
  tab.click("Cancel")
  expect tab.texts(css(".state"))[0] == "Filled with alkali"

  tab.click("New sample")
  tab.click("Start")
  expect tab.texts(css(".state"))[0] == "Wet with water"
  tab.click("New sample")
  expect not tab.is_visible(warning)
}

test "a sample number that's out of range starts nothing" {
  tab = open_sample(345)
  click_each(tab, ["Fill with alkali", "New sample"])
  for number in ["99", "1000"] {
    tab.type(css("dialog input"), number)
    tab.click("Start")
    expect tab.is_visible(css("dialog"))
  }

  tab.click("Cancel")
  expect not tab.is_visible(css("dialog"))
  expect tab.texts(css(".sample")) == ["Sample 345: how strong is this hydrochloric acid?"]
  expect tab.texts(css(".state"))[0] == "Filled with alkali"
}

test "every screen fits a phone" {
  tab = open_sloppy_debrief()
  tab.resize(360, 740)
  for screen in ["Debrief", "Logbook", "Bench"] {
    tab.click(screen)
    expect not tab.overflows_horizontally(css("html"))
  }
}

test "random clicks never break the page, from the bench or from a debrief" {
  set_time_limit(120s)
  tab = open_sloppy_debrief()
  if each(true, false) {
    tab.click("Bench")
    prepare_carefully(tab)
    take_reading(tab, "First reading")
  }

  tab.run_random_steps(150)
}
