import ./sample { Acid }

const filled = Entries { first: " 1,2 ", final: "24.65", answer: "0.0938123" }

test "numbers are read as people write them" {
  expect filled.report() == Report { first: 1.20, final: 24.65, answer: 0.09381 }
  expect Entries { ..filled, answer: "9.38e-2" }.report().answer == 0.0938
}

test "what isn't a reading or a concentration is refused" {
  bad: Text = each("", "pink", "-1", "1e99", "NaN", "1.2.3")
  expect Entries { ..filled, first: bad }.report() fails Problem.first_reading
  expect Entries { ..filled, final: bad }.report() fails Problem.final_reading
  expect Entries { ..filled, answer: bad }.report() fails Problem.answer
}

test "readings have to be on the scale, and in order" {
  expect Entries { ..filled, first: "0", final: "50" }.report().titer() == 50.00
  expect Entries { ..filled, final: "50.05" }.report() fails Problem.final_reading
  expect Entries { ..filled, final: "1.20" }.report() fails Problem.out_of_order
}

test "every titer's result passes when it's typed to three figures, and the next figure doesn't" {
  acid = each(Acid.nitric, Acid.sulfuric)
  for hundredths in 1..=5000 {
    // This is in steps of 0.00001 mol/L.
    exact = hundredths * if acid == :sulfuric { 2 } else { 4 }
    place = 10.pow(max("{exact}".size - 3, 0))
    below = exact / place * place
    for typed in [below, below + place] {
      entries = Entries {
        first: "0",
        final: "{hundredths / 100}.{(hundredths % 100).zero_pad(2)}",
        answer: "0.{typed.zero_pad(5)}",
      }

      expect entries.report().is_arithmetic_right(acid) == ((typed - exact).abs() * 2 <= place)
    }
  }
}
