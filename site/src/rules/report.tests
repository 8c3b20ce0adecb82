// The titer is 23.45 mL, which gives 0.0938 mol/L of a monoprotic acid.
fn answering(answer: Molarity) -> Report { Report { first: 1.20, final: 24.65, answer } }

test "sulfuric acid is half as concentrated for the same titer" {
  expect concentration_from(23.45, :hydrochloric) == 0.0938
  expect concentration_from(23.45, :nitric) == 0.0938
  expect concentration_from(23.45, :sulfuric) == 0.0469
}

test "an answer has to be right to three significant figures" {
  expect answering(0.0938).is_arithmetic_right(:nitric)
  expect not answering(0.0939).is_arithmetic_right(:nitric)
  expect not answering(0.094).is_arithmetic_right(:nitric)
  expect Report { first: 0.00, final: 25.65, answer: 0.103 }.is_arithmetic_right(:nitric)
  expect not Report { first: 0.00, final: 25.65, answer: 0.102 }.is_arithmetic_right(:nitric)
}

test "common blunders are recognized" {
  expect answering(0.0986).likely_blunder(:nitric) == :no_subtraction
  expect answering(0.0938).likely_blunder(:sulfuric) == :wrong_ratio
  expect answering(0.107).likely_blunder(:nitric) == :swapped_volumes
  expect answering(93.8).likely_blunder(:nitric) == :power_of_ten
  expect answering(0.5).likely_blunder(:nitric) is none
  expect answering(0.0938).likely_blunder(:nitric) is none
}

test "a slipped decimal point is recognized after rounding, but not in an answer of nothing" {
  // These readings give 0.1026 mol/L.
  expect Report { first: 0.00, final: 25.65, answer: 103.0 }.likely_blunder(:nitric)
    == :power_of_ten

  // This is how 0.000938 is read.
  expect answering(0.00094).likely_blunder(:nitric) == :power_of_ten
  expect Report { first: 0.00, final: 2.00, answer: 0.0 }.likely_blunder(:nitric) is none
}
