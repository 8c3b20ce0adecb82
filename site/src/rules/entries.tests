import ./fixtures { one_row }

const filled = Entries { first: " 1,2 ", final: "24.65", answer: "0.0938123" }

test "numbers are read as people write them" {
  expect filled.report() == Report { ..one_row(1.20, 24.65, 0.09381), quote: "0.0938123" }
  expect Entries { ..filled, answer: "9.38e-2" }.report().answer == 0.0938
}

test "what isn't a reading or a concentration is refused" {
  bad: Text = each("", "pink", "-1", "1e99", "NaN", "1.2.3")
  expect Entries { ..filled, first: bad }.report() fails Problem.first_reading
  expect Entries { ..filled, final: bad }.report() fails Problem.final_reading
  expect Entries { ..filled, answer: bad }.report() fails Problem.answer
}

test "readings have to be on the scale, and in order" {
  expect Entries { ..filled, first: "0", final: "50" }.report().rows[0].titer() == 50.00
  expect Entries { ..filled, final: "50.05" }.report() fails Problem.final_reading
  expect Entries { ..filled, final: "1.20" }.report() fails Problem.out_of_order
}
