import ./samples { alike }
import ./targets { customer_records }

// A sample with the given number of people of each age in each region.
fn grid(size_of: fn(Answer, Answer) -> Size) -> List<Person> {
  var people = List<Person>()
  for age in Question.age.answers() {
    for region in Question.region.answers() { people += alike(size_of(age, region), [age, region]) }
  }

  people
}

test "when age and region are unrelated, one step for each is enough" {
  raking = rake(grid((_, _) => 1), customer_records) else panic("it can be raked")
  expect raking.steps.map(step => step.question) == [:age, :region]

  // These are 28/25 × 34/20 for the young in the capital, and 19/25 × 6/20 for old islanders.
  expect (raking.people[0].weight, raking.people[19].weight) == (19_040, 2_280)
}

test "matching the regions disturbs the ages, so raking goes on until both match" {
  people = grid((age, region) => if age == :from_60 and region == :coast { 30 } else { 2 })
  raking = rake(people, customer_records) else panic("it can be raked")
  expect weighted_share(raking.steps[0].people, :from_60).is_near(0.19, 0.0001)
  expect not weighted_share(raking.steps[1].people, :from_60).is_near(0.19, 0.01)
  expect weighted_share(raking.people, :from_60).is_near(0.19, 0.0001)
  expect weighted_share(raking.people, :coast).is_near(0.20, 0.0001)
}

test "no weights can stand in for a region that nobody answered from" {
  expect rake(grid((_, region) => if region == :islands { 0 } else { 1 }), customer_records) is none
}

test "a sample with somebody of each age in each region gets weights that average one" (
  sizes: [u8; 20],
) {
  people =
    grid((age, region) => 1 + Int(sizes[Int(age) * 5 + Int(region) - Int(Answer.capital)] % 8))
  raking = rake(people, customer_records) else panic("it can be raked")
  expect (tally(raking.people, _ => true).weight - people.size * unit_weight).abs() <= people.size
}
