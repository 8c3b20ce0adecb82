import ./arithmetic
import ./fixtures { one_row }
import ./report { Blunder }
import ./sample { Acid }
import ./units { volume_of }

const filled = Entries { first: " 1,2 ", final: "24.65", answer: "0.0938123" }

test "numbers are read as people write them" {
  expect filled.report() == Report { ..one_row(1.20, 24.65, 0.09381), quote: "0.0938123" }
  expect Entries { ..filled, answer: "9.38e-2" }.report().answer == 0.0938
}

test "what isn't a reading or a concentration is refused" {
  bad: Text = each("", "pink", "-1", "1e99", "NaN", "1.2.3")
  expect Entries { ..filled, first: bad }.report() fails Problem.first_reading
  expect Entries { ..filled, final: bad }.report() fails Problem.final_reading
  expect Entries { ..filled, answer: bad }.report() fails Problem.answer
}

test "readings have to be on the scale, and in order" {
  expect Entries { ..filled, first: "0", final: "50" }.report().rows[0].titer() == 50.00
  expect Entries { ..filled, final: "50.05" }.report() fails Problem.final_reading
  expect Entries { ..filled, final: "1.20" }.report() fails Problem.out_of_order
}

// What a calculator shows a student who makes this blunder.
fn worked_with(blunder: Blunder, first: F64, final: F64, ratio: F64) -> List<F64> {
  titer = final - first
  match blunder {
    // This takes several titers, so it's tried in report.tests.
    :every_titer => []
    // This has a test of its own, below.
    :rounding => []
    :no_subtraction => [final * 0.1 / ratio / 25.0]
    :wrong_ratio =>
      [0.5, 1.0, 2.0].filter(used => used != ratio).map(used => titer * 0.1 / used / 25.0)
    :swapped_volumes => [25.0 * 0.1 / ratio / titer]
    :power_of_ten =>
      [0.001, 0.01, 0.1, 10.0, 100.0, 1000.0].map(by => titer * 0.1 / ratio / 25.0 * by)
  }
}

test "each blunder is named at any likely titer, however it's rounded" {
  set_time_limit(120s)
  (acid, blunder, figures) = (each(Acid.nitric, Acid.sulfuric), each(Blunder.all), each(3, 4, 9))
  for hundredths in 1700..3500 {
    (final, ratio) = (F64(hundredths) / 100.0, if acid == :sulfuric { 2.0 } else { 1.0 })
    for shown in worked_with(blunder, 2.0, final, ratio) {
      answer = shown.to_fixed(figures - 1 - shown.log10().floor().to_int_clamped())
      report = Entries { first: "2", final: final.to_fixed(2), answer }.report()

      // Swapping the volumes does no harm when they're the same.
      if arithmetic.earns_mark(report, acid) and blunder == :swapped_volumes { continue }

      // Two blunders can give the same answer, and then either will do.
      expect report.likely_blunder(acid) is some(named)
        and worked_with(named, 2.0, final, ratio).any(other => other.is_near(shown, shown / 90.0))
    }
  }
}

fn blunder_in(answer: Str, final: Str = "25.80") -> Blunder? {
  Entries { first: "2.00", final, answer }.report().likely_blunder(:hydrochloric)
}

test "the digits are called right only if they're right as quoted" {
  // A titer of 23.80 mL gives 0.0952 mol/L. To five decimals, the first three are all 0.00010.
  expect blunder_in("0.0000952") == :power_of_ten
  expect blunder_in("0.000104") is none and blunder_in("0.0000953") is none
  expect blunder_in(each("0", "0.00095", "-0.000000952", "9.52e-12")) is none

  // This rounds to nothing, but its digits are those of 0.0040 mol/L.
  expect blunder_in("0.000004", final: "3.00") == :power_of_ten
}

test "digits that are near, but come to other figures, aren't called right" {
  // A titer of 25.10 mL gives 0.1004 mol/L.
  expect blunder_in(each("100", "100.3", "100.5", "99.95"), final: "27.10") == :power_of_ten
  expect blunder_in(each("99.9", "100.9"), final: "27.10") is none
}

// What a whole number comes to in three figures, going by its digits. A tie gives both ways.
fn three_figures_of(number: Int) -> List<Int> {
  place = 10.pow(max("{number}".size - 3, 0))
  (below, rest) = (number / place * place, number % place)
  if rest * 2 < place {
    [below]
  } else if rest * 2 > place {
    [below + place]
  } else {
    [below, below + place]
  }
}

test "the mark and the hint only call an answer right if it has the result's three figures" {
  set_time_limit(120s)

  // These titers' results are either side of 0.01 and of 0.1 mol/L.
  from = each(240, 2490)
  for hundredths in from..from + 30 {
    (exact, final) = (hundredths * 4, Milliliters.units(hundredths + 200).text())
    for typed in exact - 60..=exact + 60 {
      is_right = (typed - exact).abs() * 2 <= 10.pow("{exact}".size - 3)
        and three_figures_of(typed).any(figures => three_figures_of(exact).has(figures))
      report = Entries { first: "2.00", final, answer: "{typed}e-5" }.report()
      expect arithmetic.earns_mark(report, :nitric) == is_right
      expect (blunder_in("{typed}e-2", final: final) == :power_of_ten) == is_right
    }
  }
}

fn to_three_figures(value: F64) -> F64 {
  place = F64(10).pow(value.log10().floor() - 2.0)
  (value / place).round() * place
}

type EarlyRounding = mean_to_a_drop | mean_to_a_tenth | alkali_moles | acid_moles

fn worked_after(rounding: EarlyRounding, mean: F64, ratio: F64) -> F64 {
  acid_moles = match rounding {
    :mean_to_a_drop => (mean * 20.0).round() / 20.0 * 0.1 / ratio
    :mean_to_a_tenth => (mean * 10.0).round() / 10.0 * 0.1 / ratio
    :alkali_moles => to_three_figures(mean * 0.1) / ratio
    :acid_moles => to_three_figures(mean * 0.1 / ratio)
  }

  acid_moles / 25.0
}

test "rounding early never loses the mark without a hint, at any likely pair of titers" {
  (acid, rounding) = (each(Acid.nitric, Acid.sulfuric), each(EarlyRounding.all))
  for drops in 340..700 {
    (one, other) = (volume_of(drops), volume_of(drops + 1))
    shown = worked_after(rounding, (F64(drops) + 0.5) / 20.0, F64(acid.protons))
    report = Entries {
      earlier: [Row { first: 0.00, final: one, is_chosen: true }],
      first: "0",
      final: other.text(),
      is_chosen: true,
      answer: to_three_figures(shown).to_fixed(5),
    }.report()

    expect arithmetic.earns_mark(report, acid) == (report.likely_blunder(acid) is none)
  }
}
