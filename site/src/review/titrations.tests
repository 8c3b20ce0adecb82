import test_tabs { css, wait }
import ../rules/fixtures { careful_run, unrinsed_run }
import ../shown { figure }
import ../student { open_rightly_read, open_sloppy_debrief, read_lens, results }

with test_tabs

test "every titration is listed, and just the chosen ones are costed and compared" {
  tab = open_rightly_read(careful_run([490, 476, 477]), [2, 3], 0.0953)
  expect results(tab) == ["2.00 26.50 24.50", "1.05 24.85 23.80", "1.05 24.90 23.85"]
  expect tab.texts(css(".use")) == ["left out", "chosen", "chosen"]
  expect tab.texts(css(".agreement")) == ["Your chosen titers agree, with a spread of 0.05 mL."]
  expect figure(tab, "Marks") == "11 of 11"
  expect tab.texts(css("[data-slip=end_point] small")) == [
    "Titration 2: You stopped on the first lasting pink.",
    "Titration 3: You stopped 1 drop past the first lasting pink.",
    "+0.0001 mol/L",
  ]
  expect tab.texts(css("[data-slip=funnel] .finding")) == ["Nothing dripped in from above."]
  expect tab.texts(css(".slip h3")) == ["End point, titration 3"]
}

test "a titration that was left out has its own shifts, replays and readings" {
  tab = open_rightly_read(careful_run([490, 476, 477]), [2, 3], 0.0962)
  tab.click("Titration 1")
  expect tab.texts(css(".shifts td:last-child")).join(" ").replace(" mL", "")
    == "0.00 0.00 0.00 0.00 0.00 0.00 +0.70 0.00 0.00"
  wait(10s)
  expect tab.texts(css("figcaption"))
    == ["24.50 mL gives 0.0980 mol/L", "23.80 mL gives 0.0952 mol/L"]

  tab.click("Titration 3")
  wait(10s)
  expect tab.texts(css(".readings")) == ["1.05 → 24.90", "1.05 → 24.85"]
  tab.click("Final reading")
  tab.click("Titration 1")
  expect read_lens(tab, within: ".reading") == "26.50" and tab.is_visible("You wrote 26.50")
  tab.click("First reading")
  expect read_lens(tab, within: ".reading") == "2.00" and tab.is_visible("You wrote 2.00")

  tab.click("Back to the whole run")
  expect tab.count(css(".cost")) == 12 and tab.is_focused(css(".waterfall h3"))
}

test "the working shows the mean, and spots one of every titer" {
  tab = open_rightly_read(careful_run([490, 476, 477]), [2, 3], 0.0962)
  expect tab.texts(css(".working dd")) == [
    "24.85 − 1.05 = 23.80 mL",
    "24.90 − 1.05 = 23.85 mL",
    "(23.80 + 23.85) ÷ 2 = 23.825 mL",
    "23.825 mL × 0.1000 mol/L = 2.3825 mmol",
    "2.3825 mmol ÷ 1 = 2.3825 mmol",
    "2.3825 mmol ÷ 25.00 mL = 0.0953 mol/L",
    "0.0962 mol/L",
  ]
  expect tab.has_text(css(".slip .alert"), "averaged every titer")
}

test "titers that are far apart don't agree, and one alone can't be checked" {
  apart = open_rightly_read(careful_run([490, 476, 477]), [1, 2, 3], 0.0962)
  expect apart.texts(css(".agreement"))
    == ["Your chosen titers don't agree, with a spread of 0.70 mL."]
  lone = if each(true, false) {
    open_sloppy_debrief()
  } else {
    open_rightly_read(unrinsed_run(), [2], 0.0944)
  }

  expect lone.has_text(css(".agreement"), "One titer can't be checked")
}

test "a leftover film is named, and the ledger covers both titrations" {
  tab = open_rightly_read(unrinsed_run(), [2], 0.0944)
  expect tab.texts(css("[data-slip=flask_rinse] small"))
    == ["The last titration's film wasn't rinsed out.", "−0.0008 mol/L"]

  // The alkali is a rinse of 100 drops, and fills of 1,003 and 919 that each wet the funnel with 5.
  tab.click("Where every drop went")
  expect tab.texts(css(".sources td:nth-child(2)")) == ["2032", "1100", "2", "31", "3165"]
  expect tab.texts(css(".places td:nth-child(2)"))
    == ["547", "8", "0", "5", "982", "0", "1623", "3165"]
}

test "the debrief of six titrations fits a phone" {
  tab = open_rightly_read(careful_run([490, 476, 477, 400, 900, 478]), [2, 3, 4, 5, 6], 0.1)
  tab.resize(360, 740)
  for button in [css("[data-slip=arithmetic]"), css("button", text: "Titration 1")] {
    tab.click(button)
    expect not tab.overflows_horizontally(css("html"))
    expect tab.bounding_boxes(css(".results td, .shifts td")).all(box => box.x + box.width <= 350.0)
  }
}
