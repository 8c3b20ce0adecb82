// What the student has written in the notebook so far, just as it was typed.
import json { Json }
import ./quote { quote_number }
import ./report { Answer, Reading, Report }
import ./units { Milliliters, Molarity }

pub data Entries { first: Text = "", final: Text = "", answer: Text = "" }
Entries is Json

pub table Problem | message: Str {
  first_reading   | "Write the first reading as a number from 0 to 50, with up to two decimals."
  final_reading   | "Write the final reading as a number from 0 to 50, with up to two decimals."
  out_of_order    | "The final reading has to be larger than the first. The scale runs downward."
  answer          | "Write the concentration as a number from 0 to 1000, such as 0.0250."
}

pub fn Entries.first_reading(self) -> Reading {
  parse_reading(@first) else fail Problem.first_reading
}

pub fn Entries.final_reading(self) -> Reading {
  parse_reading(@final) else fail Problem.final_reading
}

pub fn Entries.report(self) -> Report {
  (first, final) = (@first_reading(), @final_reading())
  if final <= first { fail Problem.out_of_order }
  answer = parse_answer(@answer) else fail Problem.answer
  Report { first, final, answer, quote: quote_number(tidied(@answer)) }
}

fn parse_reading(text: Str) -> Reading? { Reading.of(try Milliliters.read(tidied(text))) }

// A calculator's long tail of digits is welcome, and is rounded off.
fn parse_answer(text: Str) -> Answer? {
  Answer.of(try Molarity.from_float(try tidied(text).to_float(), :half_up))
}

fn tidied(text: Str) -> Text { text.trim().replace(",", ".") }
