fn flask_with(spare_alkali: Int, indicator: Int = 1600) -> Liquid {
  Liquid { drops: 1000, acid: 2_500_000, alkali: 2_500_000 + spare_alkali, indicator }
}

test "the pink begins just past neutral, and deepens with each drop of 5,000 nanomoles" {
  expect shade(flask_with(-5000)) == :colorless
  expect shade(flask_with(0)) == :colorless
  expect shade(flask_with(1)) == :faint
  expect shade(flask_with(5000)) == :faint
  expect shade(flask_with(10_000)) == :pink
  expect shade(flask_with(50_000)) == :magenta
}

test "there is no color without indicator, or in an empty flask" {
  expect shade(flask_with(500_000, indicator: 0)) == :colorless
  expect shade(Liquid {}) == :colorless
}

test "it takes a whole drop of indicator, which is 800 nanomoles, to show a color or a cloud" {
  expect shade(flask_with(5000, indicator: 799)) == :colorless
  expect shade(flask_with(5000, indicator: 800)) == :faint
  expect cloud_size(flask_with(0, indicator: 799), 5000) == 0
  expect cloud_size(flask_with(0, indicator: 800), 5000) == 100
}

test "one drop's cloud grows as the end point nears" {
  expect cloud_size(flask_with(-495_000), 5000) == 1
  expect cloud_size(flask_with(-15_000), 5000) == 25
  expect cloud_size(flask_with(0), 5000) == 100
}
