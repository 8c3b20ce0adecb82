// What the debrief says about each slip.
import ../rules/agreement { titers_agree, written_spread }
import ../rules/bench { Bench }
import ../rules/debrief { Debrief }
import ../rules/outcome { Outcome }
import ../rules/report { Report }
import ../rules/slip { Slip }
import ../rules/units { volume_of }
import ./figures { molarity }

const harmless_trace = "A trace of water got in, but cost nothing."

// Says in a line what happened in the titration at this position. `benches` has it drop by drop.
pub fn finding(slip: Slip, debrief: Debrief, at: Int, benches: [Bench]) -> Text {
  outcome = debrief.outcome(at)
  (row, findings) = (outcome.row, outcome.findings)
  had_a_cost = outcome.titer_shift(slip) != 0.0
  match slip {
    :burette_rinse if not had_a_cost and benches[0].is_diluted(:burette) => harmless_trace
    :pipette_rinse if not had_a_cost and not benches[0].has_full_measure() => harmless_trace
    :flask_rinse if benches[0].has_leftover_film => "The last titration's film wasn't rinsed out."
    :end_point => end_point_finding(outcome, benches)
    :first_reading => "You wrote {row.first} mL, and it was {volume_of(findings.first_level)} mL."
    :final_reading => "You wrote {row.final} mL, and it was {volume_of(findings.final_level)} mL."
    :arithmetic => arithmetic_finding(debrief)
    else => handling_finding(slip, had_a_cost)
  }
}

// Says what happened in the chosen titrations, with a line for each different thing.
pub fn findings_of_run(slip: Slip, debrief: Debrief, benches: [List<Bench>]) -> List<Text> {
  var numbers_by_line = Map<Text, List<Text>>()
  for at in debrief.chosen_positions() {
    numbers_by_line.get_or_insert(finding(slip, debrief, at, benches[at]), []).push("{at + 1}")
  }

  if numbers_by_line.size == 1 { return numbers_by_line.keys() }
  numbers_by_line.map(
    (
      line,
      numbers,
    ) => "{if numbers.size == 1 { "Titration" } else { "Titrations" }} {numbers.join(", ")}: {line}"
  )
}

pub fn agreement_finding(report: Report) -> Text {
  spread =
    written_spread(report) else return "One titer can't be checked, since it takes two to agree."
  if titers_agree(report) {
    "Your chosen titers agree, with a spread of {spread} mL."
  } else {
    "Your chosen titers don't agree, with a spread of {spread} mL."
  }
}

table handling_finding(slip: Slip, had_a_cost: Bool) -> Str {
  :burette_rinse | true  => "Rinse water diluted the alkali."
  :burette_rinse | false => "The alkali was at full strength."
  :pipette_rinse | true  => "Rinse water diluted the acid."
  :pipette_rinse | false => "The acid was at full strength."
  :flask_rinse   | true  => "The rinse left extra acid behind."
  :flask_rinse   | false => "It held just the acid that you measured."
  :bubble        | true  => "A bubble was left under the tap."
  :bubble        | false => "The tip was full before you began."
  :funnel        | true  => "It was left in the burette to drip."
  :funnel        | false => "Nothing dripped in from above."
  _              | true  => "Alkali was stranded on the walls."
  _              | false => "The walls were clean at the end point."
}

fn end_point_finding(outcome: Outcome, benches: [Bench]) -> Text {
  last = benches[benches.size - 1]
  if not last.has_indicator() { return "With no indicator, it could never turn pink." }
  shift = outcome.titer_shift(:end_point).units / volume_of(1).units
  if shift == 0 { return "You stopped on the first lasting pink." }
  if shift < 0 {
    // What's still on the funnel would have gone through the tap without showing on the scale.
    to_go = last.glass.drops(:funnel) - shift
    return "You stopped {to_go.with_noun("drop", "drops")} short of the first lasting pink."
  }

  over = shift.with_noun("drop", "drops")
  if benches.any(bench => bench.glass.at(:flask).spare_alkali() > 0 and not bench.has_indicator()) {
    "The indicator came too late. You were {over} over."
  } else {
    "You stopped {over} past the first lasting pink."
  }
}

fn arithmetic_finding(debrief: Debrief) -> Text {
  own_result = molarity(debrief.result_without(:arithmetic))
  if not debrief.earns_mark(:arithmetic) { return "Your own readings give {own_result} mol/L." }
  if debrief.cost(:arithmetic) == 0.0 {
    "It's right for your own readings."
  } else {
    "It's right for your own readings, to three figures."
  }
}

pub table lesson(slip: Slip) -> Str {
  :burette_rinse                   => "Water left in the burette weakens the alkali, so more is needed and the acid seems stronger. Give the burette its last rinse with the alkali."
  :pipette_rinse                   => "Water left in the pipette weakens the acid that it delivers, so less alkali is needed. Give the pipette its last rinse with the acid."
  :flask_rinse                     => "Acid left from a rinse is acid that you never measured, and it takes alkali too. A film of the last titration brings its own acid or alkali. Water in the flask does no harm, so rinse it with that."
  :bubble                          => "Alkali that fills a bubble's place leaves the scale but never reaches the flask. Run a stream into the waste before the first reading."
  :funnel                          => "A wet funnel drips into the burette and lifts the level, so you seem to have used less. Take it out before the first reading."
  :splashes                        => "Alkali on the walls has left the burette but hasn't met the acid. Wash the walls down with water just before the end point."
  :end_point                       => "The titer is only right at the drop that turns the whole flask pink. Add indicator, swirl often, and finish one drop at a time."
  :first_reading or :final_reading => "Read the bottom of the meniscus with your eye level. From below, the number seems too large, and from above, too small."
  :arithmetic                      => "This is marked against the readings that you wrote, right or wrong, so a misreading never costs you a second mark here."
}
