// What earlier versions saved has to open as it did. The text here is literal on purpose, so that
// no change to the code can change it too.
import test_tabs { BrowserTab, css, open_tab }
import ./shown { cost, logbook_rows, marks, no_slip_has_a_cost }

with test_tabs

fn open_with_logbook(text: Str) -> BrowserTab {
  tab = open_tab("/")
  tab.store(:local, "logbook", text)
  tab
}

test "a logbook that the first version saved is still read, and its slips are marked as they were" {
  moves = `{"rinse":["burette","solution"]},"fill","remove_funnel","pipette_acid","add_indicator","begin","stream","drip","swirl","wash_down"`
  report = `{"first":2.00,"final":2.10,"answer":0.00040}`
  tab = open_with_logbook(
    `[{"number":1,"attempt":{"sample":{"number":102},"moves":[`
      + moves
      + `],"report":`
      + report
      + `}}]`
  )
  tab.click("Logbook")
  expect logbook_rows(tab) == [
    "Run 1 | 102 | 0.10 | 1 of 1 | Can't be checked | −99.56% | 7 | Pipette rinse, Air in the tip, End point, Agreement",
  ]

  // It has only the answer as it was read, so that's what is quoted.
  tab.click("Run 1")
  expect tab.texts(css(".figures dd")) == ["0.0004 mol/L", "0.0919 mol/L", "7 of 11"]
  expect tab.texts(css(".cost small")).join(" ").replace(" mol/L", "")
    == "+0.0001 0.0000 −0.0010 0.0000 +0.0016 0.0000 0.0000 −0.0922 0.0000 0.0000 0.0000 −0.0915"
}

test "one careful titration that was saved when there were ten marks loses just Agreement" {
  moves = `{"rinse":["burette","solution"]},"fill","remove_funnel",`
    + `"stream",`.repeat(19)
    + `{"rinse":["pipette","solution"]},"pipette_acid","add_indicator","begin"`
    + `,"drip"`.repeat(476)
  tab = open_with_logbook(
    `[{"number":1,"attempt":{"sample":{"number":345},"earlier":[],"moves":[`
      + moves
      + `],"report":{"earlier":[],"first":2.00,"final":25.80,"is_chosen":true,`
      + `"answer":0.09520,"quote":"0.0952"}}}]`
  )
  tab.click("Debrief")
  expect no_slip_has_a_cost(tab)
  expect marks(tab) == "10 of 11, lost on Agreement"
}

test "a run that was saved when a film could turn pink keeps its costs, and loses the end point" {
  first = `{"rinse":["burette","solution"]},"fill","remove_funnel",`
    + `"stream",`.repeat(19)
    + `{"rinse":["pipette","solution"]},"pipette_acid","add_indicator","begin"`
    + `,"drip"`.repeat(900)
  second = `"fill","remove_funnel","pipette_acid","begin"` + `,"drip"`.repeat(472)
  tab = open_with_logbook(
    `[{"number":1,"attempt":{"sample":{"number":345},"earlier":[[`
      + first
      + `]],"moves":[`
      + second
      + `],"report":{"earlier":[{"first":2.00,"final":47.00,"is_chosen":false}],`
      + `"first":1.05,"final":24.65,"is_chosen":true,"answer":0.09440,"quote":"0.0944"}}}]`
  )
  tab.click("Debrief")
  expect cost(tab, :flask_rinse) == "−0.0008 mol/L" and cost(tab, :end_point) == "0.0000 mol/L"
  expect marks(tab) == "8 of 11, lost on Flask rinse, End point, Agreement"
}
