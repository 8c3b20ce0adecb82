import test_tabs { css }
import ../rules/finished_run { FinishedRun }
import ../rules/fixtures { Bursts, drips, one_row, sloppy_titration, wild_run, wild_titration }
import ../rules/move { Move }
import ../rules/report { Report }
import ../rules/sample { Sample }
import ../shown { figure, lost_slips }
import ../student {
  click_each, drip_until_pink, hand_in, number_at, open_debrief, open_finished, open_sample,
  open_sloppy_debrief, prepare_carefully, run_tap, take_reading,
}

with test_tabs

test "a careful titration of sulfuric acid keeps every slip's mark" {
  // Sample 101 is 0.0446 mol/L, which is neutral at 446 drops and pink at 447, or 22.35 mL.
  tab = open_sample(101)
  prepare_carefully(tab)
  expect take_reading(tab, "First reading") == "2.65"
  run_tap(tab, "Stream", 11s)
  tab.click("Wash down")
  drip_until_pink(tab)
  expect take_reading(tab, "Final reading") == "25.00"
  hand_in(tab, "0.0447")

  expect tab.texts(css(".subject")) == ["Run 1 · Sample 101, sulfuric acid"]
  expect tab.texts(css("h2")) == ["Your answer was 0.22% too high"] and tab.is_focused(css("h2"))
  expect tab.texts(css(".figures dd")) == ["0.0447 mol/L", "0.0446 mol/L", "10 of 11"]
  expect tab.texts(css(".finding"))[..6] == [
    "The alkali was at full strength.",
    "The acid was at full strength.",
    "It held just the acid that you measured.",
    "The tip was full before you began.",
    "Nothing dripped in from above.",
    "The walls were clean at the end point.",
  ]

  tab.click("Back to the bench")
  expect tab.texts(css(".state")) == ["Wet with water", "Wet with water", "Wet with water"]
}

test "a misreading that's worked through and rounded loses just its own mark" {
  // The meniscus goes from 2.65 to 25.00 mL, but the student's titer is 21.63 mL. That gives
  // 0.04326 mol/L.
  tab = open_sample(101)
  prepare_carefully(tab)
  take_reading(tab, "First reading")
  run_tap(tab, "Stream", 11s)
  tab.click("Wash down")
  drip_until_pink(tab)
  take_reading(tab, "Final reading")
  tab.type("First reading", "3.37")
  hand_in(tab, "0.0433")

  expect figure(tab, "Marks") == "9 of 11"
  expect lost_slips(tab) == ["First reading"]
  expect tab.texts(css(".finding"))[7..] == [
    "You wrote 3.37 mL, and it was 2.65 mL.",
    "You wrote 25.00 mL, and it was 25.00 mL.",
    "It's right for your own readings, to three figures.",
  ]
}

test "each slip's cost is shown, between the last drop's and the total" {
  tab = open_sloppy_debrief()
  expect tab.texts(css(".figures dd")) == ["0.1074 mol/L", "0.0919 mol/L", "0 of 11"]
  expect tab.count(css(".mark.lost")) == 10
  expect tab.texts(css(".cost small")).join(" ").replace(" mol/L", "")
    == "+0.0001 +0.0014 −0.0008 +0.0018 +0.0016 −0.0010 +0.0012 +0.0028 +0.0006 +0.0004 +0.0074 +0.0155"
  expect tab.texts(css(".cost b")).join(" ")
    == "+0.11% +1.52% −0.87% +1.96% +1.74% −1.09% +1.31% +3.05% +0.65% +0.44% +8.05% +16.87%"
  expect tab.texts(css(".finding")) == [
    "Rinse water diluted the alkali.",
    "Rinse water diluted the acid.",
    "The rinse left extra acid behind.",
    "A bubble was left under the tap.",
    "It was left in the burette to drip.",
    "Alkali was stranded on the walls.",
    "You stopped 14 drops past the first lasting pink.",
    "You wrote 1.85 mL, and it was 2.00 mL.",
    "You wrote 26.85 mL, and it was 26.75 mL.",
    "Your own readings give 0.1000 mol/L.",
  ]
}

test "each bar starts where the one before it ended" {
  // The chart spans the whole error, which is 155 ten-thousandths of a mole per liter.
  tab = open_sloppy_debrief()
  for (slip, left, width) in [
    ("burette_rinse", 1.0, 14.0), ("pipette_rinse", 7.0, 8.0), ("flask_rinse", 7.0, 18.0),
    ("arithmetic", 81.0, 74.0),
  ] {
    expect number_at(tab, "[data-slip={slip}] rect", "x").is_near(left / 1.55, 0.01)
    expect number_at(tab, "[data-slip={slip}] rect", "width").is_near(width / 1.55, 0.01)
  }
}

test "an example stands in until there's a run, and looking at it leaves the bench alone" {
  tab = open_sample(102)
  click_each(tab, ["Fill with alkali", "Drip", "Debrief"])
  expect tab.texts(css(".subject")) == ["Example · Sample 417, hydrochloric acid"]
  expect tab.is_visible("Agreement mark lost")
  expect tab.texts(css(".figures dd")) == ["0.1016 mol/L", "0.0986 mol/L", "5 of 11"]
  expect lost_slips(tab)
    == ["Burette rinse", "Air in the tip", "Funnel", "End point", "First reading"]
  tab.click("Bench")
  expect tab.is_visible("Filled with alkali") and not tab.is_visible("Close tap")
}

test "a wild answer runs off the chart, and leaves room for the other bars" {
  // The slips span 81 ten-thousandths, and the answer gets as much again.
  tab = open_debrief(sloppy_titration(), one_row(1.85, 26.85, 100.0))
  expect tab.texts(css("h2")) == ["Your answer was 108,714% too high"]
  expect number_at(tab, "[data-slip=burette_rinse] rect", "width").is_near(14.0 / 1.62, 0.01)
  expect number_at(tab, "[data-slip=arithmetic] .off-right", "width") == 50.0
}

test "a run with no drops, or with the whole burette, has a debrief for any report" {
  set_time_limit(120s)
  bursts = List.filled(each(0, 4), (Move.stream, u8(255)))
  report = each(one_row(0.00, 50.00, 0.0), one_row(49.99, 50.00, 1000.0))
  tab = open_debrief(wild_titration(Sample { number: 104 }, [], bursts), report)
  for slip in Slip.all {
    tab.click(css("[data-slip={slip.name}]"))
    expect tab.texts(css(".slip h3")) == [Text(slip.title)]
    expect tab.count(css(".curves, .reading, .working")) == 1
  }
}

test "the page draws any part of any run's debrief" (
  sample: Sample,
  plans: [(Bursts, Bursts); 3],
  report: Report,
  slip: Slip,
  pick: u8,
) {
  set_time_limit(120s)
  tab = open_finished(FinishedRun { run: wild_run(sample, plans, report.rows.size), report })
  tab.click(css("[data-slip={slip.name}]"))
  expect tab.count(css(".cost")) == 12 and tab.count(css(".curves, .reading, .working")) == 1
  expect tab.count(css(".slip figure")) == if slip.is_handling() { 2 } else { 0 }

  if report.rows.size > 1 {
    tab.click("Titration {Int(pick) % report.rows.size + 1}")
    expect tab.count(css(".shifts .finding")) == 9 and tab.count(css(".curves, .reading")) == 1
  }
}

test "the costliest slip is explained first, and then whichever is chosen" {
  tab = open_sloppy_debrief()
  expect tab.has_text(css(".slip"), "marked against the readings that you wrote")
  tab.click(css("[data-slip=funnel]"))
  expect tab.has_text(css(".slip"), "A wet funnel drips")
  expect tab.texts(css(".entry[aria-pressed=true] strong")) == ["Funnel"]
}
