// What earlier versions saved has to open as it did. The text here is literal on purpose, so that
// no change to the code can change it too.
import test_tabs { BrowserTab, css, open_tab }
import ./shown { cost, figure, hints, logbook_column, logbook_rows, marks, no_slip_has_a_cost }
import ./student { click_each, read_lens, results, ticks }

with test_tabs

fn open_with_logbook(text: Str) -> BrowserTab {
  tab = open_tab("/")
  tab.store(:local, "logbook", text)
  tab
}

test "a logbook that the first version saved is still read, and its slips are marked as they were" {
  moves = `{"rinse":["burette","solution"]},"fill","remove_funnel","pipette_acid","add_indicator","begin","stream","drip","swirl","wash_down"`
  report = `{"first":2.00,"final":2.10,"answer":0.00040}`
  tab = open_with_logbook(
    `[{"number":1,"attempt":{"sample":{"number":102},"moves":[`
      + moves
      + `],"report":`
      + report
      + `}}]`
  )
  tab.click("Logbook")
  expect logbook_rows(tab) == [
    "Run 1 | 102 | 0.10 | 1 of 1 | Can't be checked | −99.56% | 7 | Pipette rinse, Air in the tip, End point, Agreement",
  ]

  // It has only the answer as it was read, so that's what is quoted.
  tab.click("Run 1")
  expect tab.texts(css(".figures dd")) == ["0.0004 mol/L", "0.0919 mol/L", "7 of 11"]
  expect tab.texts(css(".cost small")).join(" ").replace(" mol/L", "")
    == "+0.0001 0.0000 −0.0010 0.0000 +0.0016 0.0000 0.0000 −0.0922 0.0000 0.0000 0.0000 −0.0915"
}

test "one careful titration that was saved when there were ten marks loses just Agreement" {
  moves = `{"rinse":["burette","solution"]},"fill","remove_funnel",`
    + `"stream",`.repeat(19)
    + `{"rinse":["pipette","solution"]},"pipette_acid","add_indicator","begin"`
    + `,"drip"`.repeat(476)
  tab = open_with_logbook(
    `[{"number":1,"attempt":{"sample":{"number":345},"earlier":[],"moves":[`
      + moves
      + `],"report":{"earlier":[],"first":2.00,"final":25.80,"is_chosen":true,`
      + `"answer":0.09520,"quote":"0.0952"}}}]`
  )
  tab.click("Debrief")
  expect no_slip_has_a_cost(tab)
  expect marks(tab) == "10 of 11, lost on Agreement"
}

test "a run that was saved when a film could turn pink keeps its costs, and loses the end point" {
  first = `{"rinse":["burette","solution"]},"fill","remove_funnel",`
    + `"stream",`.repeat(19)
    + `{"rinse":["pipette","solution"]},"pipette_acid","add_indicator","begin"`
    + `,"drip"`.repeat(900)
  second = `"fill","remove_funnel","pipette_acid","begin"` + `,"drip"`.repeat(472)
  tab = open_with_logbook(
    `[{"number":1,"attempt":{"sample":{"number":345},"earlier":[[`
      + first
      + `]],"moves":[`
      + second
      + `],"report":{"earlier":[{"first":2.00,"final":47.00,"is_chosen":false}],`
      + `"first":1.05,"final":24.65,"is_chosen":true,"answer":0.09440,"quote":"0.0944"}}}]`
  )
  tab.click("Debrief")
  expect cost(tab, :flask_rinse) == "−0.0008 mol/L" and cost(tab, :end_point) == "0.0000 mol/L"
  expect marks(tab) == "8 of 11, lost on Flask rinse, End point, Agreement"
}

fn open_with_progress(text: Str) -> BrowserTab {
  tab = open_tab("/")
  tab.store(:session, "progress", text)
  tab.reload()
  tab
}

test "an unfinished run that was saved when a run had one titration comes back" {
  tab = open_with_progress(
    `{"sample":{"number":102},"moves":["fill","pipette_acid","begin","drip"],"step":"calculate",`
      + `"eye":0,"entries":{"first":"2.00","final":"2.05","answer":"0.0002"}}`
  )
  expect tab.value("Final reading") == "2.05" and read_lens(tab) == "2.05"
  click_each(tab, ["Hand it in", "Logbook"])
  expect logbook_column(tab, "Mean titer (mL)") == ["0.05"]
}

// These are careful titrations of 476, 477 and 490 drops, and just the first two are ticked.
const three_titrations: Text = `"sample":{"number":345},`
  + `"earlier":[[{"rinse":["burette","solution"]},"fill","remove_funnel",`
  + `"stream",`.repeat(19)
  + `{"rinse":["pipette","solution"]},"pipette_acid","add_indicator","begin"`
  + `,"drip"`.repeat(476)
  + `],[{"rinse":["flask","water"]},"fill","remove_funnel","pipette_acid","add_indicator","begin"`
  + `,"drip"`.repeat(477)
  + `]],"moves":[{"rinse":["flask","water"]},"fill","remove_funnel","pipette_acid",`
  + `"add_indicator","begin"`
  + `,"drip"`.repeat(490)
  + `]`

const three_unfinished: Text = `{`
  + three_titrations
  + `,"step":"calculate","eye":-3,"entries":{"earlier":[`
  + `{"first":2.00,"final":25.80,"is_chosen":true},{"first":1.05,"final":24.90,"is_chosen":true}],`
  + `"first":"1.05","final":"25.55","is_chosen":false,"answer":"0.0953"}}`

const three_finished: Text = `[{"number":1,"attempt":{`
  + three_titrations
  + `,"report":{"earlier":[`
  + `{"first":2.00,"final":25.80,"is_chosen":true},{"first":1.05,"final":24.90,"is_chosen":true}],`
  + `"first":1.05,"final":25.55,"is_chosen":false,"answer":0.09530,"quote":"0.0953"}}}]`

test "an unfinished run of three titrations comes back with its ticks, answer and titers" {
  tab = open_with_progress(three_unfinished)
  expect ticks(tab) == [true, true, false] and tab.value("Concentration of the acid") == "0.0953"
  expect results(tab) == ["2.00 25.80 23.80", "1.05 24.90 23.85", "1.05 25.55 24.50"]
}

test "a finished run whose last titration was left out is listed and debriefed as it was" {
  tab = open_with_logbook(three_finished)
  tab.click("Logbook")
  expect logbook_rows(tab) == ["Run 1 | 345 | 23.825 | 2 of 3 | Yes | +0.32% | 11 | Nothing"]
  tab.click("Run 1")
  expect tab.texts(css(".slip h3")) == ["End point, titration 2"]
}

test "runs are still saved as the text that earlier versions read" {
  tab = open_with_progress(three_unfinished)
  tab.click("Titration 3")
  expect tab.stored(:session, "progress") == three_unfinished.replace("false", "true")
  click_each(tab, ["Titration 3", "Hand it in"])
  expect tab.stored(:local, "logbook") == three_finished
}

test "a run that was saved with no quote keeps the looser hint about its digits" {
  moves = `{"rinse":["burette","solution"]},"fill","remove_funnel",`
    + `"stream",`.repeat(19)
    + `{"rinse":["pipette","solution"]},"pipette_acid","add_indicator","begin"`
    + `,"drip"`.repeat(502)
  tab = open_with_logbook(
    `[{"number":1,"attempt":{"sample":{"number":345},"moves":[`
      + moves
      + `],"report":{"first":2.00,"final":27.10,"answer":99.90000}}}]`
  )
  tab.click("Debrief")
  expect figure(tab, "Your answer") == "99.9000 mol/L"
  expect hints(tab) == ["The digits are right, but the decimal point isn't. Check your mL and L."]
  expect marks(tab) == "8 of 11, lost on End point, Arithmetic, Agreement"
}
