import ./by_hand { percent_by_hand, points_by_hand }

test "every share of up to 400 people is written as long division gives it" {
  for whole in 1..=400 {
    for part in 0..=whole {
      share = Share { part, whole }
      expect whole_percent(share) == percent_by_hand(part, whole)
      expect csv_percent(share) == points_by_hand(part, whole, 1)
      for places in 1..=2 {
        expect decimal_percent(share, places: places) == "{points_by_hand(part, whole, places)}%"
      }
    }
  }
}
