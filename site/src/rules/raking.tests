import ./samples { alike }
import ./targets { customer_records }

// A sample with the given number of people of each age in each region.
fn grid(size_of: fn(Answer, Answer) -> Size) -> List<Person> {
  var people = List<Person>()
  for age in Question.age.answers() {
    for region in Question.region.answers() { people += alike(size_of(age, region), [age, region]) }
  }

  people
}

fn cell_of(age: Answer, region: Answer) -> Int { Int(age) * 5 + Int(region) - Int(Answer.capital) }

test "when age and region are unrelated, one step for each is enough" {
  raking = rake(grid((_, _) => 1), customer_records) else panic("it can be raked")
  expect raking.steps.map(step => step.question) == [:age, :region]

  // These are 28/25 × 34/20 for the young in the capital, and 19/25 × 6/20 for old islanders.
  expect (raking.people[0].weight, raking.people[19].weight) == (19_040, 2_280)
}

test "matching the regions disturbs the ages, so raking goes on until both match" {
  people = grid((age, region) => if age == :from_60 and region == :coast { 30 } else { 2 })
  raking = rake(people, customer_records) else panic("it can be raked")
  expect weighted_share(raking.steps[0].people, :from_60).to_float().is_near(0.19, 0.0001)
  expect not weighted_share(raking.steps[1].people, :from_60).to_float().is_near(0.19, 0.01)
  expect weighted_share(raking.people, :from_60).to_float().is_near(0.19, 0.0001)
  expect weighted_share(raking.people, :coast).to_float().is_near(0.20, 0.0001)
}

test "no weights can stand in for a region that nobody answered from" {
  expect rake(grid((_, region) => if region == :islands { 0 } else { 1 }), customer_records) is none
}

test "a sample with somebody of each age in each region gets weights that average one" (
  sizes: [u8; 20],
) {
  people = grid((age, region) => 1 + Int(sizes[cell_of(age, region)] % 8))
  raking = rake(people, customer_records) else panic("it can be raked")
  expect (tally(raking.people, _ => true).weight - people.size * unit_weight).abs() <= people.size
}

// Raking as a textbook does it, on a table of ages by regions. It gives a weight for each cell.
fn plain_weights(counts: [Int], percents: [Int], steps: Int) -> List<F64> {
  var cells = counts.map(count => F64(count))
  for step in 0..steps {
    lines = List.filled_by(20, cell => if step % 2 == 0 { cell / 5 } else { 4 + cell % 5 })
    var totals = [0.0; 9]
    for cell, line in lines { totals[line] += cells[cell] }

    for cell, line in lines {
      cells[cell] *= F64(counts.sum() * percents[line]) / 100.0 / totals[line]
    }
  }

  List.filled_by(20, cell => cells[cell] / F64(counts[cell]))
}

// Many sets of weights meet the targets and keep every claim, and only one of them is raking's.
test "every step has the weights of a textbook raking" (sizes: [u8; 20], young: u8, islanders: u8) {
  counts = sizes.map(size => 1 + Int(size % 8))
  (first, last) = (1 + Int(young % 69), 1 + Int(islanders % 54))
  percents = [first, 70 - first, 20, 10, 25, 15, 5, 55 - last, last]
  targets = Targets.from_percents(percents) else panic("they add up")
  people = grid((age, region) => counts[cell_of(age, region)])
  raking = rake(people, targets) else panic("it can be raked")
  for index, step in raking.steps {
    expect step.question == if index % 2 == 0 { :age } else { :region }
    weights = plain_weights(counts, percents, index + 1)
    for person in step.people {
      exact = weights[cell_of(person.ticks[0], person.ticks[1])] * 10_000.0
      expect (F64(person.weight) - exact).abs() <= 0.501
    }
  }
}
