// Adding up people, exactly.
import ./person { Person, Weight }

pub type Tally {
  pub readonly count: Int = 0,
  pub readonly weight: Int = 0,
  pub readonly squares: Int = 0,
}
  claim 0 <= @count <= @weight <= @squares
  claim (@count == 0) == (@squares == 0)
  // This is the Cauchy–Schwarz inequality, and the reason that weighting can't add precision.
  claim @weight * @weight <= @count * @squares

fn Tally.add(edit self, weight: Weight) {
  // The inequality survives another person because a square is never negative.
  spec gap = @weight - @count * weight
  prove gap * gap >= 0
  prove @count * (@squares + @count * weight * weight - 2 * @weight * weight) >= 0
  prove 2 * @weight * weight <= @squares + @count * weight * weight

  @count += 1
  @weight += weight
  @squares += weight * weight
}

// Adds up the people who pass the test, each with the weight that they came with.
pub fn tally(people: [Person], is_counted: fn(Person) -> Bool) -> Tally {
  spec counted = people.filter(is_counted)
  claim result.count == counted.size
  claim result.weight == counted.sum(person => person.weight)
  claim result.squares == counted.sum(person => person.weight * person.weight)

  var total = Tally {}
  for person in people {
    if is_counted(person) { total.add(person.weight) }
  }

  total
}

// Kish's effective sample size: how many people of equal weight would be just as precise.
pub fn Tally.effective_size(self) -> F64 {
  spec weight_squared = F64(@weight) * F64(@weight)
  claim (result * F64(@squares) - weight_squared).abs() <= weight_squared * 1e-12

  if @count == 0 { return 0.0 }
  F64(@weight) * F64(@weight) / F64(@squares)
}

// The same in whole people. It's rounded down, so that 29.6 is never shown or treated as 30.
pub fn Tally.effective_count(self) -> Int {
  claim 0 <= result <= @count
  claim if @count > 0 {
    result * @squares <= @weight * @weight < (result + 1) * @squares
  }

  if @count == 0 { return 0 }
  @weight * @weight / @squares
}
