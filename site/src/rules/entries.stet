// What the student has written in the notebook so far, just as it was typed.
import json { Json }
import ./mean { most_titrations }
import ./quote { quote_number }
import ./report { Answer, Reading, Report, Row }
import ./units { Milliliters, Molarity }

pub type EarlierRows = List<Row> where it.size < most_titrations

pub data Entries {
  // These readings are final, and only their ticks can change.
  earlier: EarlierRows = [],
  first: Text = "",
  final: Text = "",
  is_chosen: Bool = false,
  answer: Text = "",
}

Entries is Json

pub table Problem | message: Str {
  first_reading   | "Write the first reading as a number from 0 to 50, with up to two decimals."
  final_reading   | "Write the final reading as a number from 0 to 50, with up to two decimals."
  out_of_order    | "The final reading has to be larger than the first. The scale runs downward."
  none_chosen     | "Tick at least one titer to use."
  answer          | "Write the concentration as a number from 0 to 1000, such as 0.0250."
}

pub fn Entries.first_reading(self) -> Reading {
  parse_reading(@first) else fail Problem.first_reading
}

pub fn Entries.final_reading(self) -> Reading {
  parse_reading(@final) else fail Problem.final_reading
}

pub fn Entries.row(self) -> Row {
  (first, final) = (@first_reading(), @final_reading())
  if final <= first { fail Problem.out_of_order }
  Row { first, final, is_chosen: @is_chosen }
}

pub fn Entries.valid_row(self) -> Row? {
  @row() catch _ { return none }
}

pub fn Entries.choose(edit self, at: Int, is_chosen: Bool) {
  if at == @earlier.size { @is_chosen = is_chosen } else { @earlier[at].is_chosen = is_chosen }
}

pub fn Entries.report(self) -> Report {
  // A run of one titration needs no tick.
  spec has_several = not @earlier.is_empty()
  claim if succeeds {
    result.rows.size == @earlier.size + 1
      and result.rows[..@earlier.size] == @earlier
      and result.rows[@earlier.size].is_chosen == (@is_chosen or not has_several)
  }

  var rows = @earlier + [@row()]
  if rows.size == 1 { rows[0].is_chosen = true }
  if not rows.any(row => row.is_chosen) { fail Problem.none_chosen }
  answer = parse_answer(@answer) else fail Problem.answer
  Report { rows, answer, quote: quote_number(tidied(@answer)) }
}

fn parse_reading(text: Str) -> Reading? { Reading.of(try Milliliters.read(tidied(text))) }

// A calculator's long tail of digits is welcome, and is rounded off.
fn parse_answer(text: Str) -> Answer? {
  Answer.of(try Molarity.from_float(try tidied(text).to_float(), :half_up))
}

fn tidied(text: Str) -> Text { text.trim().replace(",", ".") }
