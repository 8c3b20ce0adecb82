import ./fixtures { one_row, report_of }

// The titer is 23.45 mL, which gives 0.0938 mol/L of a monoprotic acid.
fn answering(answer: Molarity) -> Report { one_row(1.20, 24.65, answer) }

test "sulfuric acid is half as concentrated for the same titer" {
  expect concentration_from(23.45, :hydrochloric) == 0.0938
  expect concentration_from(23.45, :nitric) == 0.0938
  expect concentration_from(23.45, :sulfuric) == 0.0469
}

test "an answer has to be right to three significant figures" {
  expect answering(0.0938).is_arithmetic_right(:nitric)
  expect not answering(0.0939).is_arithmetic_right(:nitric)
  expect not answering(0.094).is_arithmetic_right(:nitric)
  expect one_row(0.00, 25.65, 0.103).is_arithmetic_right(:nitric)
  expect not one_row(0.00, 25.65, 0.102).is_arithmetic_right(:nitric)
}

test "common blunders are recognized" {
  expect answering(0.0986).likely_blunder(:nitric) == :no_subtraction
  expect answering(0.0938).likely_blunder(:sulfuric) == :wrong_ratio
  expect answering(0.107).likely_blunder(:nitric) == :swapped_volumes
  expect answering(93.8).likely_blunder(:nitric) == :power_of_ten
  expect answering(0.5).likely_blunder(:nitric) is none
  expect answering(0.0938).likely_blunder(:nitric) is none
}

test "a slipped decimal point is recognized after rounding, but not in an answer of nothing" {
  // These readings give 0.1026 mol/L.
  expect one_row(0.00, 25.65, 103.0).likely_blunder(:nitric) == :power_of_ten

  // This is how 0.000938 is read.
  expect answering(0.00094).likely_blunder(:nitric) == :power_of_ten
  expect one_row(0.00, 2.00, 0.0).likely_blunder(:nitric) is none
}

fn passes(chosen: [Milliliters], answer: Molarity) -> Bool {
  report_of(chosen, answer, left_out: [24.50]).is_arithmetic_right(:nitric)
}

test "the answer may follow the exact mean, or the mean rounded with a tie going either way" {
  // The mean is 23.835 mL, and only 23.84 gives 0.0954.
  expect passes([23.80, 23.87], 0.0953) and passes([23.80, 23.87], 0.0954)
  expect not passes([23.80, 23.87], 0.0952) and not passes([23.80, 23.87], 0.0955)

  // Here it's 23.865 mL, and only 23.86 does. 23.867 can't be rounded to that.
  expect passes([23.86, 23.87], 0.0954) and not passes([23.86, 23.87, 23.87], 0.0954)
}

test "a tiny mean's result passes, though five decimals can't hold it" {
  // This gives 0.0040133 mol/L.
  expect passes([1.00, 1.00, 1.01], 0.00401) and not passes([1.00, 1.00, 1.01], 0.00402)
}

test "a mean of every titer is spotted first, but only if some were left out" {
  expect report_of([23.80, 23.85], 0.0962, left_out: [24.50]).likely_blunder(:nitric)
    == :every_titer
  expect report_of([24.50, 23.80, 23.85], 0.0962).likely_blunder(:nitric) is none

  // The mean of both titers is the same as the chosen one's final reading.
  expect report_of([23.00], 0.0960, left_out: [25.00]).likely_blunder(:nitric) == :every_titer
}

test "the hints for blunders in the working go by the mean of the chosen titers" {
  // The mean is 21.00 mL, which gives 0.0840 mol/L.
  (answer, blunder) = each(
    (Molarity.units(8800), Blunder.no_subtraction),
    (Molarity.units(4200), Blunder.wrong_ratio),
    (Molarity.units(11_900), Blunder.swapped_volumes),
    (Molarity.units(840), Blunder.power_of_ten),
  )
  expect report_of([19.00, 23.00], answer, left_out: [30.00]).likely_blunder(:nitric) == blunder
}

test "an answer is called close up to exactly 1% either side" {
  // The titer gives 0.0800 mol/L.
  expect report_of([20.00], each(0.0792, 0.0808)).likely_blunder(:nitric) == :rounding
  expect report_of([20.00], each(0.07919, 0.08081)).likely_blunder(:nitric) is none
}
