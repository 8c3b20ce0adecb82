test "sulfuric acid is half as concentrated for the same titer" {
  expect concentration_from(23.45, :hydrochloric) == 0.0938
  expect concentration_from(23.45, :nitric) == 0.0938
  expect concentration_from(23.45, :sulfuric) == 0.0469
}
