test "distances are exact, even between the grid's corners" {
  expect Position { east: -1, north: 2 }.squared_distance(Position { east: 2, north: -2 }) == 25

  southwest = Position { east: -1_048_576, north: -1_048_576 }
  northeast = Position { east: 1_048_575, north: 1_048_575 }
  expect southwest.squared_distance(northeast) == 2 * 2_097_151 * 2_097_151
}
