// What a student hands in: their readings, their ticks and their answer.
import json { Json }
import ./mean { Mean, most_titrations }
import ./sample { Acid }
import ./units { Milliliters, Molarity }

pub type Reading = Milliliters where 0.00 <= it <= 50.00

// This leaves room for an answer that has confused milliliters with liters.
pub type Answer = Molarity where 0.0 <= it <= 1000.0

// One titration's row in the results table.
pub data Row { first: Reading, final: Reading, is_chosen: Bool } where first < final
Row is Json

pub fn Row.titer(self) -> Milliliters {
  claim result.units == @final.units - @first.units

  @final - @first
}

pub type Rows = List<Row> where 1 <= it.size <= most_titrations

pub data Report {
  rows: Rows,
  // Costs and marks go by this, which is the answer rounded to five decimals.
  answer: Answer,
  // This is the answer with the student's own figures. It's what is shown, and the hint about its
  // digits goes by it. Older runs were saved without it.
  quote: Text? = none,
} where rows.any(row => row.is_chosen)

pub fn Report.chosen(self) -> List<Row> {
  claim 1 <= result.size <= @rows.size

  @rows.filter(row => row.is_chosen)
}

pub fn mean_titer_of(rows: [Row]) -> Mean {
  proved require 1 <= rows.size <= most_titrations
  claim never panics
  claim result.count == rows.size and result.total.units == rows.sum(row => row.titer().units)
  claim result.count <= result.total.units <= 5000 * result.count

  Mean { total: Milliliters.units(rows.sum(row => row.titer().units)), count: rows.size }
}

pub fn Report.mean_titer(self) -> Mean { mean_titer_of(@chosen()) }

// What the student's own readings work out to.
pub fn Report.own_result(self, acid: Acid) -> Molarity {
  spec ticked = @rows.filter(row => row.is_chosen)
  spec total = ticked.sum(row => row.titer().units) * if acid.protons == 2 { 2 } else { 4 }

  // This is the result of the ticked titers' mean, to the nearest five decimals.
  claim (result.units * ticked.size - total).abs() * 2 <= ticked.size

  @mean_titer().concentration(acid)
}
