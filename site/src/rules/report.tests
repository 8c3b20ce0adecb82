import ./fixtures { one_row, report_of }

// The titer is 23.45 mL, which gives 0.0938 mol/L of a monoprotic acid.
fn answering(answer: Molarity) -> Report { one_row(1.20, 24.65, answer) }

test "common blunders are recognized" {
  expect answering(0.0986).likely_blunder(:nitric) == :no_subtraction
  expect answering(0.0938).likely_blunder(:sulfuric) == :wrong_ratio
  expect answering(0.107).likely_blunder(:nitric) == :swapped_volumes
  expect answering(93.8).likely_blunder(:nitric) == :power_of_ten
  expect answering(0.5).likely_blunder(:nitric) is none
  expect answering(0.0938).likely_blunder(:nitric) is none
}

test "a slipped decimal point is recognized after rounding, but not in an answer of nothing" {
  // These readings give 0.1026 mol/L.
  expect one_row(0.00, 25.65, 103.0).likely_blunder(:nitric) == :power_of_ten

  // This is how 0.000938 is read.
  expect answering(0.00094).likely_blunder(:nitric) == :power_of_ten
  expect one_row(0.00, 2.00, 0.0).likely_blunder(:nitric) is none
}

test "a mean of every titer is spotted first, but only if some were left out" {
  expect report_of([23.80, 23.85], 0.0962, left_out: [24.50]).likely_blunder(:nitric)
    == :every_titer
  expect report_of([24.50, 23.80, 23.85], 0.0962).likely_blunder(:nitric) is none

  // The mean of both titers is the same as the chosen one's final reading.
  expect report_of([23.00], 0.0960, left_out: [25.00]).likely_blunder(:nitric) == :every_titer
}

test "the hints for blunders in the working go by the mean of the chosen titers" {
  // The mean is 21.00 mL, which gives 0.0840 mol/L.
  (answer, blunder) = each(
    (Molarity.units(8800), Blunder.no_subtraction),
    (Molarity.units(4200), Blunder.wrong_ratio),
    (Molarity.units(11_900), Blunder.swapped_volumes),
    (Molarity.units(840), Blunder.power_of_ten),
  )
  expect report_of([19.00, 23.00], answer, left_out: [30.00]).likely_blunder(:nitric) == blunder
}

test "an answer is called close up to exactly 1% either side" {
  // The titer gives 0.0800 mol/L.
  expect report_of([20.00], each(0.0792, 0.0808)).likely_blunder(:nitric) == :rounding
  expect report_of([20.00], each(0.07919, 0.08081)).likely_blunder(:nitric) is none
}
