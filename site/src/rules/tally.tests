fn tally_of(weights: [Weight]) -> Tally {
  tally(weights.map(weight => Person { id: 1, ticks: [], weight }), _ => true)
}

test "uneven weights shrink the effective sample" {
  // (1 + 1 + 4)² / (1 + 1 + 16) = 2
  total = tally_of([10_000, 10_000, 40_000])
  expect (total.count, total.weight, total.effective_count()) == (3, 60_000, 2)
  expect total.effective_size() == 2.0
}

test "the effective count is rounded down" {
  total = tally_of([10_000, 11_000])
  expect total.effective_size().is_near(1.9955, 0.0001)
  expect total.effective_count() == 1
}

test "equal weights lose nothing, however large they are" (count: u8, extra: u16) {
  weight: Weight = 1 + Int(extra)
  expect tally_of(List.filled(count, weight)).effective_count() == count
}

expect tally_of([]).effective_size() == 0.0
