test "a tie reaches 0.01% of the highest's size below it, to the cent" {
  expect lowest_tied(1_000_000.0) == 999_900.0
  expect lowest_tied(123_400.0) == 123_387.66
  expect lowest_tied(486_757.73) == 486_709.06
  expect lowest_tied(99.99) == 99.99
  expect lowest_tied(0.0) == 0.0
  expect lowest_tied(-1_000_000.0) == -1_000_100.0
}
