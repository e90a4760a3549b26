// Whether a try stops once its best has been 1,000,000 for `generations` more generations.
fn stops(case_count: Size, generations: Size, middle: F64) -> Bool {
  var leaders: List<Score> = [(0.0, 999_980.0)]
  leaders.grow_by(generations + 1, (0.0, 1e6))
  is_settled(leaders, (0.0, middle), case_count)
}

test stops {
  1, 0, 999_991.0     => true
  4, 448, 999_989.0   => false
  5, 89, 997_001.0    => false
  5, 90, 997_001.0    => true
  21, 29, 997_001.0   => false
  21, 30, 997_001.0   => true
  21, 400, 996_999.0  => false
  1000, 29, 997_001.0 => false
}
