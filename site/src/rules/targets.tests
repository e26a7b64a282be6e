test "each percentage goes with its answer" {
  expect customer_records.of_question(:age)[0] == Target { answer: :under_30, percent: 28 }
  expect customer_records.of_question(:region)[4] == Target { answer: :islands, percent: 6 }
}

test "shares that don't describe a whole population are refused" {
  expect Targets.from_percents([25, 25, 25, 26, 20, 20, 20, 20, 19]) is none
  expect Targets.from_percents([50, 50, 0, 0, 20, 20, 20, 20, 20]) is none
  expect Targets.from_percents([60, 60, -10, -10, 20, 20, 20, 20, 20]) is none
  expect Targets.from_percents([25, 25, 25, 25]) is none
}
