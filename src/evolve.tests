fn earning(profit: F64) -> Rating {
  :meets_aim(Outlook { expected: profit, worst: profit, worst_index: 0 })
}

// Whether a try stops once its best has been 1,000,000 for `generations` more generations.
fn stops(case_count: Size, generations: Size, middle: F64) -> Bool {
  var leaders: List<Rating> = [earning(999_980.0)]
  leaders.grow_by(generations + 1, earning(1e6))
  is_settled(leaders, earning(middle), :by_expected, case_count)
}

test stops {
  1, 0, 999_991.0     => true
  4, 448, 999_989.0   => false
  5, 89, 997_001.0    => false
  5, 90, 997_001.0    => true
  21, 29, 997_001.0   => false
  21, 30, 997_001.0   => true
  21, 400, 996_999.0  => false
  1000, 29, 997_001.0 => false
}

test "meeting the aim, even at a loss, beats missing it, which beats being ruled out" {
  rising: List<Rating> = [:ruled_out, :misses_aim(2), :misses_aim(1), earning(-1e30), earning(5.0)]
  ranking: Ranking = each(:by_expected, :by_worst, :among_tied(0.0))
  for i, one in rising {
    for k, other in rising { expect one.beats(other, ranking) == (i > k) }
  }
}

type Generation = Int where 0 <= it < max_generations

test "slack only shrinks, so a hurdle is never above the parent's final rank" (
  worst: i32,
  least: i32,
  generation: Generation,
) {
  (parent, ranking) = (earning(F64(worst)), Ranking.among_tied(F64(least)))
  hurdle = parent.hurdle(with_slack(ranking, F64(generation) / F64(max_generations)))
  expect hurdle is some(needed) and needed.worst <= F64(min(worst, least))
}
