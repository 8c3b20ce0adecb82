test "a drop takes its share, and the odd nanomoles stay behind" {
  var from = Liquid { drops: 3, acid: 10, alkali: 20, indicator: 2 }, to = Liquid { drops: 1 }
  pour(edit from, edit to, 1)
  expect to == Liquid { drops: 2, acid: 3, alkali: 6 }
  expect from == Liquid { drops: 2, acid: 7, alkali: 14, indicator: 2 }
}

test "pouring drop by drop moves everything in the end" (drops: u8, acid: u16, alkali: u16) {
  liquid = Liquid { drops: Int(drops) + 1, acid, alkali }
  var from = copy liquid, to = Liquid {}
  for _ in 0..liquid.drops { pour(edit from, edit to, 1) }
  expect from == Liquid {} and to == liquid
}

test "pH runs from 1 for 0.1 mol/L acid to 13 for 0.1 mol/L alkali" {
  expect Liquid { drops: 2, acid: 10_000 }.ph().is_near(1.0, 0.001)
  expect Liquid { drops: 2, acid: 5000, alkali: 5000 }.ph() == 7.0
  expect Liquid { drops: 2, alkali: 10_000 }.ph().is_near(13.0, 0.001)
}
