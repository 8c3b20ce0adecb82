import test_tabs { BrowserTab, css, open_tab, wait }
import ../rules/attempt { Attempt }
import ../rules/report { Answer, Reading, Report, Row }
import ../rules/runs { careful_series, true_report }
import ../rules/units { Molarity }
import ../shown { cost, hints, marks, no_slip_has_a_cost }
import ../student { click_each, observation, open_attempt, open_series, resume, take_reading }

with test_tabs

test "two careful titers after a rough one get full marks, if they're worked out right" {
  (answer, expected) = each(
    (Molarity(0.0953), "11 of 11, lost on Nothing"),
    (Molarity(0.0962), "10 of 11, lost on Arithmetic"),
  )
  expect marks(open_series(careful_series([490, 476, 477]), [2, 3], answer)) == expected
}

test "choosing the rough titer too loses Agreement, after the end point that it opens on" {
  tab = open_series(careful_series([490, 476, 477]), [1, 2, 3], 0.0962)
  expect tab.has_text(css(".agreement"), "0.70 mL")
  expect cost(tab, :end_point) == "+0.0010 mol/L"
  expect tab.texts(css(".slip h3")) == ["End point, titration 1"]
  expect marks(tab) == "9 of 11, lost on End point, Agreement"
}

test "a single ticked titer loses Agreement, which has no bar and isn't opened on" {
  tab = open_series(careful_series([490, 476, 477]), [2], 0.0952)
  expect tab.count(css(".cost")) == 12
    and tab.texts(css(".slip h3")) == ["Burette rinse, titration 2"]
  expect marks(tab) == "10 of 11, lost on Agreement"
}

test "one careful titration that was saved when there were ten marks loses just Agreement" {
  moves = `{"rinse":["burette","solution"]},"fill","remove_funnel",`
    + `"stream",`.repeat(19)
    + `{"rinse":["pipette","solution"]},"pipette_acid","add_indicator","begin"`
    + `,"drip"`.repeat(476)
  tab = open_tab("/")
  tab.store(
    :local,
    "logbook",
    `[{"number":1,"attempt":{"sample":{"number":345},"earlier":[],"moves":[`
      + moves
      + `],"report":{"earlier":[],"first":2.00,"final":25.80,"is_chosen":true,`
      + `"answer":0.09520,"quote":"0.0952"}}}]`,
  )
  tab.click("Debrief")
  expect no_slip_has_a_cost(tab)
  expect marks(tab) == "10 of 11, lost on Agreement"
}

test "titers that overshoot alike keep Agreement" {
  tab = open_series(careful_series([490, 490]), [1, 2], 0.0980)
  expect cost(tab, :end_point) == "+0.0028 mol/L"
  expect not tab.has_text(css(".titrations"), "misreading")
  expect marks(tab) == "10 of 11, lost on End point"
}

test "a spread of 0.10 mL keeps Agreement, and one of 0.15 mL loses it" {
  (drops, answer, spread, expected) = each(
    (478, Molarity(0.0954), "0.10 mL", "10 of 11, lost on End point"),
    (479, Molarity(0.0955), "0.15 mL", "9 of 11, lost on End point, Agreement"),
  )
  tab = open_series(careful_series([476, drops]), [1, 2], answer)
  expect tab.has_text(css(".agreement"), spread)
  expect marks(tab) == expected
}

test "a misreading that parts two titers loses just its own mark, and the debrief says why" {
  series = careful_series([490, 476, 477])
  tab = open_attempt(Attempt(series, Report {
    ..true_report(series, [2, 3], 0.0973),
    final: 25.90,
  }))

  expect tab.texts(css(".agreement"))
    == ["Your chosen titers don't agree, with a spread of 1.05 mL."]
  expect tab.has_text(css(".titrations"), "They would have agreed but for misreading the burette")
  expect marks(tab) == "10 of 11, lost on Final reading"
}

// Opens two careful titrations, both chosen, with these four readings written down for them.
fn open_as_written(drops: [Size], readings: [Reading; 4], answer: Answer) -> BrowserTab {
  earlier: List<Row> = [Row { first: readings[0], final: readings[1], is_chosen: true }]
  report = Report { earlier, first: readings[2], final: readings[3], answer }
  open_attempt(Attempt(careful_series(drops), report))
}

fn is_excused(tab: BrowserTab) -> Bool { tab.screen().contains("would have agreed") }

test "titers that never agreed lose Agreement, and aren't said to have nearly kept it" {
  tab = if each(true, false) {
    open_as_written([483, 476], [2.20, 26.15, 1.00, 24.70], 0.0953)
  } else {
    open_as_written([476, 479], [2.00, 25.80, 1.20, 25.15], 0.0955)
  }

  expect not is_excused(tab)
  expect marks(tab) == "7 of 11, lost on End point, First reading, Final reading, Agreement"
}

test "titers that really agreed are excused a misreading" {
  tab = open_as_written([476, 476], [2.00, 25.80, 1.05, 25.85], 0.0972)
  expect is_excused(tab)
  expect marks(tab) == "10 of 11, lost on Final reading"
}

test "so are titers that agree once it's put right, with a reading that's a drop out left alone" {
  tab = open_as_written([476, 479], [2.00, 25.85, 1.05, 26.00], 0.0976)
  expect is_excused(tab)
  expect marks(tab) == "9 of 11, lost on End point, Final reading"
}

test "Agreement that was won only by one misreading is lost by another" {
  won = open_as_written([476, 490], [1.30, 25.80, 1.05, 25.55], 0.0980)
  expect not is_excused(won)
  expect marks(won) == "9 of 11, lost on End point, First reading"

  lost = open_as_written([476, 490], [1.30, 25.80, 1.05, 26.55], 0.100)
  expect not is_excused(lost)
  expect marks(lost) == "7 of 11, lost on End point, First reading, Final reading, Agreement"
}

test "an unrinsed flask stays colorless, and loses the end point, until it gets indicator of its own" {
  set_time_limit(120s)
  tab = resume(careful_series([476]), :calculate)
  click_each(tab, ["Talk me through it", "Titrate again", "Fill with alkali"])
  click_each(tab, ["Take out the funnel", "Pipette in the acid"])
  take_reading(tab, "First reading")
  tab.click("Trickle")
  wait(47s)
  expect observation(tab) == "The flask is colorless."
  for _ in 470..476 {
    tab.click("One drop")
    expect observation(tab) == "The flask is colorless."
    expect tab.texts(css(".advice")) == ["Add indicator, or there will be nothing to see."]
  }

  adds_indicator = each(false, true)
  if adds_indicator {
    tab.click("Add indicator")
    expect observation(tab).starts_with("The whole flask is")
  }

  expect take_reading(tab, "Final reading") == "24.85"
  tab.type("Concentration of the acid", "0.0952")
  click_each(tab, ["Titration 1", "Titration 2", "Hand it in"])
  expect cost(tab, :flask_rinse) == "−0.0001 mol/L" and cost(tab, :end_point) == "+0.0001 mol/L"
  expect tab.is_visible("Titration 2: With no indicator, it could never turn pink.")
    != adds_indicator
  expect marks(tab)
    == if adds_indicator { "11 of 11, lost on Nothing" } else { "10 of 11, lost on End point" }
}

test "a run that was saved when a film could turn pink keeps its costs, and loses the end point" {
  first = `{"rinse":["burette","solution"]},"fill","remove_funnel",`
    + `"stream",`.repeat(19)
    + `{"rinse":["pipette","solution"]},"pipette_acid","add_indicator","begin"`
    + `,"drip"`.repeat(900)
  second = `"fill","remove_funnel","pipette_acid","begin"` + `,"drip"`.repeat(472)
  tab = open_tab("/")
  tab.store(
    :local,
    "logbook",
    `[{"number":1,"attempt":{"sample":{"number":345},"earlier":[[`
      + first
      + `]],"moves":[`
      + second
      + `],"report":{"earlier":[{"first":2.00,"final":47.00,"is_chosen":false}],`
      + `"first":1.05,"final":24.65,"is_chosen":true,"answer":0.09440,"quote":"0.0944"}}}]`,
  )
  tab.click("Debrief")
  expect cost(tab, :flask_rinse) == "−0.0008 mol/L" and cost(tab, :end_point) == "0.0000 mol/L"
  expect marks(tab) == "8 of 11, lost on Flask rinse, End point, Agreement"
}

const rounding_hint = "That's close. You may have rounded too early, or too far."

test "an answer that's wrong by no more than 1% loses Arithmetic, with a hint about rounding" {
  (answer, has_hint, expected) = each(
    (Molarity(0.0953), false, "11 of 11, lost on Nothing"),
    (Molarity(0.0952), true, "10 of 11, lost on Arithmetic"),
    (Molarity(0.0954), true, "10 of 11, lost on Arithmetic"),
    (Molarity(0.0962), true, "10 of 11, lost on Arithmetic"),
    (Molarity(0.0963), false, "10 of 11, lost on Arithmetic"),
  )
  tab = open_series(careful_series([476, 477]), [1, 2], answer)
  expect hints(tab) == if has_hint { [rounding_hint] } else { [] }
  expect marks(tab) == expected
}

test "a close answer that another hint fits gets just that one" {
  tab = open_series(careful_series([490, 476, 477]), [2, 3], 0.0962)
  expect hints(tab)
    == ["It looks as if you averaged every titer. Use just the ones that you ticked."]
}

test "an answer keeps Arithmetic if it comes to the same three figures as 0.1004" {
  tab = open_series(careful_series([502, 502]), [1, 2], each(0.100, 0.1003, 0.1004))
  expect tab.has_text(css("[data-slip=arithmetic]"), "It's right for your own readings")
  expect hints(tab).is_empty() and marks(tab) == "10 of 11, lost on End point"
}

test "one that's as near, but comes to other figures, isn't called right" {
  tab = open_series(careful_series([502, 502]), [1, 2], each(0.0999, 0.1009, 0.101))
  expect tab.texts(css("[data-slip=arithmetic] .finding"))
    == ["Your own readings give 0.1004 mol/L."]
  expect hints(tab) == [rounding_hint] and marks(tab) == "9 of 11, lost on End point, Arithmetic"
}
