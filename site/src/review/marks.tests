// The total of marks, and the mark for agreement.
import test_tabs { BrowserTab, css }
import ../rules/finished_run { FinishedRun }
import ../rules/fixtures { careful_run, rightly_read }
import ../rules/report { Answer, Reading, Report, Row }
import ../rules/units { Molarity }
import ../shown { cost, marks }
import ../student { open_finished, open_rightly_read }

with test_tabs

test "two careful titers after a rough one get full marks, if they're worked out right" {
  (answer, expected) = each(
    (Molarity(0.0953), "11 of 11, lost on Nothing"),
    (Molarity(0.0962), "10 of 11, lost on Arithmetic"),
  )
  expect marks(open_rightly_read(careful_run([490, 476, 477]), [2, 3], answer)) == expected
}

test "choosing the rough titer too loses Agreement, after the end point that it opens on" {
  tab = open_rightly_read(careful_run([490, 476, 477]), [1, 2, 3], 0.0962)
  expect tab.has_text(css(".agreement"), "0.70 mL")
  expect cost(tab, :end_point) == "+0.0010 mol/L"
  expect tab.texts(css(".slip h3")) == ["End point, titration 1"]
  expect marks(tab) == "9 of 11, lost on End point, Agreement"
}

test "a single ticked titer loses Agreement, which has no bar and isn't opened on" {
  tab = open_rightly_read(careful_run([490, 476, 477]), [2], 0.0952)
  expect tab.count(css(".cost")) == 12
    and tab.texts(css(".slip h3")) == ["Burette rinse, titration 2"]
  expect marks(tab) == "10 of 11, lost on Agreement"
}

test "titers that overshoot alike keep Agreement" {
  tab = open_rightly_read(careful_run([490, 490]), [1, 2], 0.0980)
  expect cost(tab, :end_point) == "+0.0028 mol/L"
  expect not tab.has_text(css(".titrations"), "misreading")
  expect marks(tab) == "10 of 11, lost on End point"
}

test "a spread of 0.10 mL keeps Agreement, and one of 0.15 mL loses it" {
  (drops, answer, spread, expected) = each(
    (478, Molarity(0.0954), "0.10 mL", "10 of 11, lost on End point"),
    (479, Molarity(0.0955), "0.15 mL", "9 of 11, lost on End point, Agreement"),
  )
  tab = open_rightly_read(careful_run([476, drops]), [1, 2], answer)
  expect tab.has_text(css(".agreement"), spread)
  expect marks(tab) == expected
}

test "a misreading that parts two titers loses just its own mark, and the debrief says why" {
  var finished = rightly_read(careful_run([490, 476, 477]), [2, 3], 0.0973)
  finished.report.rows[2].final = 25.90
  tab = open_finished(finished)

  expect tab.texts(css(".agreement"))
    == ["Your chosen titers don't agree, with a spread of 1.05 mL."]
  expect tab.has_text(css(".titrations"), "They would have agreed but for misreading the burette")
  expect marks(tab) == "10 of 11, lost on Final reading"
}

// Opens two careful titrations, both chosen, with these four readings written down for them.
fn open_as_written(drops: [Size], readings: [Reading; 4], answer: Answer) -> BrowserTab {
  rows = readings.chunks(2).map(pair => Row { first: pair[0], final: pair[1], is_chosen: true })
  open_finished(FinishedRun { run: careful_run(drops), report: Report { rows, answer } })
}

fn is_excused(tab: BrowserTab) -> Bool { tab.screen().contains("would have agreed") }

test "titers that never agreed lose Agreement, and aren't said to have nearly kept it" {
  tab = if each(true, false) {
    open_as_written([483, 476], [2.20, 26.15, 1.00, 24.70], 0.0953)
  } else {
    open_as_written([476, 479], [2.00, 25.80, 1.20, 25.15], 0.0955)
  }

  expect not is_excused(tab)
  expect marks(tab) == "7 of 11, lost on End point, First reading, Final reading, Agreement"
}

test "titers that really agreed are excused a misreading" {
  tab = open_as_written([476, 476], [2.00, 25.80, 1.05, 25.85], 0.0972)
  expect is_excused(tab)
  expect marks(tab) == "10 of 11, lost on Final reading"
}

test "titers that agree once a misreading is put right are excused, with a drop's error left in" {
  tab = open_as_written([476, 479], [2.00, 25.85, 1.05, 26.00], 0.0976)
  expect is_excused(tab)
  expect marks(tab) == "9 of 11, lost on End point, Final reading"
}

test "Agreement that was won only by one misreading is lost by another" {
  won = open_as_written([476, 490], [1.30, 25.80, 1.05, 25.55], 0.0980)
  expect not is_excused(won)
  expect marks(won) == "9 of 11, lost on End point, First reading"

  lost = open_as_written([476, 490], [1.30, 25.80, 1.05, 26.55], 0.100)
  expect not is_excused(lost)
  expect marks(lost) == "7 of 11, lost on End point, First reading, Final reading, Agreement"
}
