import ./entries { Entries }
import ./fixtures { one_row, report_of }
import ./units { Milliliters, Molarity }

test "an answer has to be right to three significant figures" {
  // The titer is 23.45 mL, which gives 0.0938 mol/L.
  expect earns_mark(one_row(1.20, 24.65, 0.0938), :nitric)
  expect not earns_mark(one_row(1.20, 24.65, 0.0939), :nitric)
  expect not earns_mark(one_row(1.20, 24.65, 0.094), :nitric)
  expect earns_mark(one_row(0.00, 25.65, 0.103), :nitric)
  expect not earns_mark(one_row(0.00, 25.65, 0.102), :nitric)
}

fn passes(chosen: [Milliliters], answer: Molarity) -> Bool {
  earns_mark(report_of(chosen, answer, left_out: [24.50]), :nitric)
}

test "the answer may follow the exact mean, or the mean rounded with a tie going either way" {
  // The mean is 23.835 mL, and only 23.84 gives 0.0954.
  expect passes([23.80, 23.87], 0.0953) and passes([23.80, 23.87], 0.0954)
  expect not passes([23.80, 23.87], 0.0952) and not passes([23.80, 23.87], 0.0955)

  // Here it's 23.865 mL, and only 23.86 does. 23.867 can't be rounded to that.
  expect passes([23.86, 23.87], 0.0954) and not passes([23.86, 23.87, 23.87], 0.0954)
}

test "a tiny mean's result passes, though five decimals can't hold it" {
  // This gives 0.0040133 mol/L.
  expect passes([1.00, 1.00, 1.01], 0.00401) and not passes([1.00, 1.00, 1.01], 0.00402)
}

test "every titer's result passes when it's typed to three figures, and the next figure doesn't" {
  acid = each(Acid.nitric, Acid.sulfuric)
  for hundredths in 1..=5000 {
    // This is in steps of 0.00001 mol/L.
    exact = hundredths * if acid == :sulfuric { 2 } else { 4 }
    place = 10.pow(max("{exact}".size - 3, 0))
    below = exact / place * place
    for typed in [below, below + place] {
      entries = Entries {
        first: "0",
        final: "{hundredths / 100}.{(hundredths % 100).zero_pad(2)}",
        answer: "0.{typed.zero_pad(5)}",
      }

      expect earns_mark(entries.report(), acid) == ((typed - exact).abs() * 2 <= place)
    }
  }
}

test "any mean's result passes, from two decimals or more, typed to three figures or more" (
  report: Report,
  acid: Acid,
  figures: u8,
  rounds_first: Bool,
) {
  titers = report.rows.filter(row => row.is_chosen).map(row => row.final.units - row.first.units)
  mean = F64(titers.sum()) / F64(titers.size)
  kept = F64(10.pow(each(0, 1, 2)))
  shown = (if rounds_first { (mean * kept).round() / kept } else { mean }) / 100.0 * 0.1
    / F64(acid.protons) / 25.0
  at = report.rows.size - 1
  entries = Entries {
    earlier: report.rows[..at],
    first: report.rows[at].first.text(),
    final: report.rows[at].final.text(),
    is_chosen: report.rows[at].is_chosen,
    answer: shown.to_fixed(Int(figures) % 7 + 2 - shown.log10().floor().to_int_clamped()),
  }

  expect earns_mark(entries.report(), acid)
}
