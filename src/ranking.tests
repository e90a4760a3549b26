fn earning(worst: F64, expected: F64) -> Outlook { Outlook { expected, worst, worst_index: 0 } }

// Against a plan whose worst profit is 1,000,000, and whose expected profit is 2,000,000.
fn gains(worst: F64, expected: F64) -> Bool {
  Ranking.by_worst.outranks_by_share(earning(worst, expected), earning(1e6, 2e6), 1e-4)
}

test gains {
  1_000_100.01, 1_500_000.0 => true
  1_000_100.0, 2_000_200.0  => false
  1_000_000.0, 2_000_200.01 => true
  999_999.99, 9_000_000.0   => false
}

test "any step up into a tie is a gain, and within one just the expected profit counts" {
  ranking = Ranking.among_tied(1e6)
  tied = earning(worst: 1e6, expected: 2e6)
  short = earning(worst: 999_999.99, expected: 9e6)
  safer = earning(worst: 1_000_100.0, expected: 1e6)
  for other in [short, safer] {
    expect ranking.outranks_by_share(tied, other, 1e-4)
    expect not ranking.outranks_by_share(other, tied, 1e-4)
  }
}
