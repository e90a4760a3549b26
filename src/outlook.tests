import ./plan { Hundredths }

test "the worst counts a case that has no chance, and is the first of those that tie" {
  cases = [
    Prospect { chance: 75, profit: 100.0 },
    Prospect { chance: 0, profit: -5.0 },
    Prospect { chance: 25, profit: -5.0 },
  ]
  expect outlook(cases) == Outlook { expected: 73.75, worst: -5.0, worst_index: 1 }
}

test "if every case earns the same, that's expected, however large it is" {
  profit = each(0.01, -3_334_010.37, 123_456_789_012_345.67, 1.4757395258967641e30)
  for units in 0..=10_000 {
    chance = Hundredths.units(units)
    cases = [Prospect { chance, profit }, Prospect { chance: 100 - chance, profit }]
    expect outlook(cases) == Outlook { expected: profit, worst: profit, worst_index: 0 }
  }
}

test "the expected profit is the exact weighted mean, to the nearest cent" (
  first: i32,
  others: List<(u16, i32)>,
) {
  var cases = List<Prospect>(), left = 10_000, exact = 0
  for (draw, cents) in others {
    units = Int(draw) % (left + 1)
    cases.push(Prospect { chance: Hundredths.units(units), profit: F64(cents) / 100.0 })
    exact += units * cents
    left -= units
  }

  cases.push(Prospect { chance: Hundredths.units(left), profit: F64(first) / 100.0 })
  exact += left * first
  expect outlook(cases).expected.is_near(F64(exact) / 1e6, 0.005001)
}
