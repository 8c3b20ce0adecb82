import ./entries { Entries }
import ./fixtures { one_row, report_of }
import ./report { Row }
import ./units { Molarity, volume_of }

// The titer is 23.45 mL, which gives 0.0938 mol/L of a monoprotic acid.
fn answering(answer: Molarity) -> Report { one_row(1.20, 24.65, answer) }

test "common blunders are recognized" {
  expect hint_for(answering(0.0986), :nitric) == :blunder(:no_subtraction)
  expect hint_for(answering(0.0938), :sulfuric) == :blunder(:wrong_ratio)
  expect hint_for(answering(0.107), :nitric) == :blunder(:swapped_volumes)
  expect hint_for(answering(93.8), :nitric) == :blunder(:power_of_ten)
  expect hint_for(answering(0.5), :nitric) is none
  expect hint_for(answering(0.0938), :nitric) is none
}

test "a slipped decimal point is recognized after rounding, but not in an answer of nothing" {
  // These readings give 0.1026 mol/L.
  expect hint_for(one_row(0.00, 25.65, 103.0), :nitric) == :blunder(:power_of_ten)

  // This is how 0.000938 is read.
  expect hint_for(answering(0.00094), :nitric) == :blunder(:power_of_ten)
  expect hint_for(one_row(0.00, 2.00, 0.0), :nitric) is none
}

test "a mean of every titer is spotted first, but only if some were left out" {
  expect hint_for(report_of([23.80, 23.85], 0.0962, left_out: [24.50]), :nitric)
    == :blunder(:every_titer)
  expect hint_for(report_of([24.50, 23.80, 23.85], 0.0962), :nitric) is none

  // The mean of both titers is the same as the chosen one's final reading.
  expect hint_for(report_of([23.00], 0.0960, left_out: [25.00]), :nitric) == :blunder(:every_titer)
}

test "the hints for blunders in the working go by the mean of the chosen titers" {
  // The mean is 21.00 mL, which gives 0.0840 mol/L.
  (answer, blunder) = each(
    (Molarity.units(8800), Blunder.no_subtraction),
    (Molarity.units(4200), Blunder.wrong_ratio),
    (Molarity.units(11_900), Blunder.swapped_volumes),
    (Molarity.units(840), Blunder.power_of_ten),
  )
  expect hint_for(report_of([19.00, 23.00], answer, left_out: [30.00]), :nitric)
    == :blunder(blunder)
}

test "an answer is called close up to exactly 1% either side" {
  // The titer gives 0.0800 mol/L.
  expect hint_for(report_of([20.00], each(0.0792, 0.0808)), :nitric) == :rounding
  expect hint_for(report_of([20.00], each(0.07919, 0.08081)), :nitric) is none
}

// What a calculator shows a student who makes this blunder.
fn worked_with(blunder: Blunder, first: F64, final: F64, ratio: F64) -> List<F64> {
  titer = final - first
  match blunder {
    // This takes several titers, so it has a test of its own.
    :every_titer => []
    :no_subtraction => [final * 0.1 / ratio / 25.0]
    :wrong_ratio =>
      [0.5, 1.0, 2.0].filter(used => used != ratio).map(used => titer * 0.1 / used / 25.0)
    :swapped_volumes => [25.0 * 0.1 / ratio / titer]
    :power_of_ten =>
      [0.001, 0.01, 0.1, 10.0, 100.0, 1000.0].map(by => titer * 0.1 / ratio / 25.0 * by)
  }
}

test "each blunder is named at any likely titer, however it's rounded" {
  set_time_limit(120s)
  (acid, blunder, figures) = (each(Acid.nitric, Acid.sulfuric), each(Blunder.all), each(3, 4, 9))
  for hundredths in 1700..3500 {
    (final, ratio) = (F64(hundredths) / 100.0, if acid == :sulfuric { 2.0 } else { 1.0 })
    for shown in worked_with(blunder, 2.0, final, ratio) {
      answer = shown.to_fixed(figures - 1 - shown.log10().floor().to_int_clamped())
      report = Entries { first: "2", final: final.to_fixed(2), answer }.report()

      // Swapping the volumes does no harm when they're the same.
      if arithmetic.earns_mark(report, acid) and blunder == :swapped_volumes { continue }

      // Two blunders can give the same answer, and then either will do.
      expect hint_for(report, acid) is some(:blunder(named))
        and worked_with(named, 2.0, final, ratio).any(other => other.is_near(shown, shown / 90.0))
    }
  }
}

fn hint_for_typed(answer: Str, final: Str = "25.80") -> Hint? {
  hint_for(Entries { first: "2.00", final, answer }.report(), :hydrochloric)
}

test "the digits are called right only if they're right as quoted" {
  // A titer of 23.80 mL gives 0.0952 mol/L. To five decimals, the first three are all 0.00010.
  expect hint_for_typed("0.0000952") == :blunder(:power_of_ten)
  expect hint_for_typed("0.000104") is none and hint_for_typed("0.0000953") is none
  expect hint_for_typed(each("0", "0.00095", "-0.000000952", "9.52e-12")) is none

  // This rounds to nothing, but its digits are those of 0.0040 mol/L.
  expect hint_for_typed("0.000004", final: "3.00") == :blunder(:power_of_ten)
}

test "digits that are near, but come to other figures, aren't called right" {
  // A titer of 25.10 mL gives 0.1004 mol/L.
  expect hint_for_typed(each("100", "100.3", "100.5", "99.95"), final: "27.10")
    == :blunder(:power_of_ten)
  expect hint_for_typed(each("99.9", "100.9"), final: "27.10") is none
}

// What a whole number comes to in three figures, going by its digits. A tie gives both ways.
fn three_figures_of(number: Int) -> List<Int> {
  place = 10.pow(max("{number}".size - 3, 0))
  (below, rest) = (number / place * place, number % place)
  if rest * 2 < place {
    [below]
  } else if rest * 2 > place {
    [below + place]
  } else {
    [below, below + place]
  }
}

test "the mark and the hint only call an answer right if it has the result's three figures" {
  set_time_limit(120s)

  // These titers' results are either side of 0.01 and of 0.1 mol/L.
  from = each(240, 2490)
  for hundredths in from..from + 30 {
    (exact, final) = (hundredths * 4, Milliliters.units(hundredths + 200).text())
    for typed in exact - 60..=exact + 60 {
      is_right = (typed - exact).abs() * 2 <= 10.pow("{exact}".size - 3)
        and three_figures_of(typed).any(figures => three_figures_of(exact).has(figures))
      report = Entries { first: "2.00", final, answer: "{typed}e-5" }.report()
      expect arithmetic.earns_mark(report, :nitric) == is_right
      expect (hint_for_typed("{typed}e-2", final: final) == :blunder(:power_of_ten)) == is_right
    }
  }
}

fn to_three_figures(value: F64) -> F64 {
  place = F64(10).pow(value.log10().floor() - 2.0)
  (value / place).round() * place
}

type EarlyRounding = mean_to_a_drop | mean_to_a_tenth | alkali_moles | acid_moles

fn worked_after(rounding: EarlyRounding, mean: F64, ratio: F64) -> F64 {
  acid_moles = match rounding {
    :mean_to_a_drop => (mean * 20.0).round() / 20.0 * 0.1 / ratio
    :mean_to_a_tenth => (mean * 10.0).round() / 10.0 * 0.1 / ratio
    :alkali_moles => to_three_figures(mean * 0.1) / ratio
    :acid_moles => to_three_figures(mean * 0.1 / ratio)
  }

  acid_moles / 25.0
}

test "rounding early never loses the mark without a hint, at any likely pair of titers" {
  (acid, rounding) = (each(Acid.nitric, Acid.sulfuric), each(EarlyRounding.all))
  for drops in 340..700 {
    (one, other) = (volume_of(drops), volume_of(drops + 1))
    shown = worked_after(rounding, (F64(drops) + 0.5) / 20.0, F64(acid.protons))
    report = Entries {
      earlier: [Row { first: 0.00, final: one, is_chosen: true }],
      first: "0",
      final: other.text(),
      is_chosen: true,
      answer: to_three_figures(shown).to_fixed(5),
    }.report()

    expect arithmetic.earns_mark(report, acid) == (hint_for(report, acid) is none)
  }
}
