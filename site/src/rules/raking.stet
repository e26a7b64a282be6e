// Raking scales the weights to match the age targets, then the region targets, and repeats, since
// fixing one disturbs the other a little less each time.
import ./person { Person, Weight, unit_weight }
import ./questionnaire { Answer, Question }
import ./share { Share }
import ./tally { tally }
import ./targets { Target, Targets, weighting_questions }

// Ordinary targets take about five steps. Ones that still don't match by now are given up on.
const most_steps = 200

// The sample just after it was scaled to match one question.
pub data Step { question: Question, people: List<Person> }

pub type Raking { pub readonly steps: List<Step>, pub readonly people: List<Person> }
  // The replay ends on the very weights that the results use.
  claim @steps.last() is some(step) and identical(step.people, @people)
  // Nothing else on a form, such as a view on the pass, can earn anyone more of a say.
  claim weighs_alike(@people)
  claim every step in @steps { weighs_alike(step.people) }

spec fn are_alike(one: Person, other: Person) -> Bool {
  every answer: Answer {
    if answer.question is :age | :region { one.chose(answer) == other.chose(answer) }
  }
}

// Any two people of the same age and region have the same weight.
spec fn weighs_alike(people: [Person]) -> Bool {
  every one in people {
    every other in people {
      if are_alike(one, other) { one.weight == other.weight }
    }
  }
}

pub fn weighted_share(people: [Person], answer: Answer) -> Share {
  Share {
    part: tally(people, person => person.chose(answer)).weight,
    whole: tally(people, _ => true).weight,
  }
}

// The share is within a hundredth of a percentage point of its target.
spec fn matches(people: [Person], target: Target) -> Bool {
  whole = people.sum(person => person.weight)
  part = people.filter(person => person.chose(target.answer)).sum(person => person.weight)
  whole * (target.percent * 100 - 1) <= part * 10_000 <= whole * (target.percent * 100 + 1)
}

pub fn is_met(people: [Person], target: Target) -> Bool {
  claim result == matches(people, target)

  whole = tally(people, _ => true).weight
  part = tally(people, person => person.chose(target.answer)).weight
  (part * 100 - whole * target.percent).abs() * 100 <= whole
}

// It's none if no weights were found, as when nobody at all answered from one of the regions.
pub fn rake(people: [Person], targets: Targets) -> Raking? {
  claim if result is some(raking) {
    every target in targets.all { matches(raking.people, target) }
  }

  claim if result is some(raking) { has_same_forms(raking.people, people) }
  claim if result is some(raking) {
    every step in raking.steps { has_same_forms(step.people, people) }
  }

  var scales = List.filled(people.size, 1.0), steps = List<Step>()
  for index in 0..most_steps {
    // People of one age and region start out equal, and are always scaled together.
    invariant scales_alike(people, scales)

    question = weighting_questions[index % weighting_questions.size]
    for target in targets.of_question(question) { scale_to(target, people, edit scales) }

    weighted = with_scales(people, scales)
    steps.push(Step { question, people: weighted })
    if targets.all.all(target => is_met(weighted, target)) {
      return Raking { steps, people: weighted }
    }
  }

  none
}

spec fn scales_alike(people: [Person], scales: [F64]) -> Bool {
  scales.size == people.size and every i in 0..people.size {
    every j in 0..people.size {
      if are_alike(people[i], people[j]) { identical(scales[i], scales[j]) }
    }
  }
}

fn scale_to(target: Target, people: [Person], edit scales: [F64]) {
  proved require target.answer.question is :age | :region
  proved require scales_alike(people, scales)
  claim scales_alike(people, scales)

  var found = 0.0
  for index, person in people {
    if person.chose(target.answer) { found += scales[index] }
  }

  wanted = F64(people.size) * F64(target.percent) / 100.0
  for index, person in people {
    if person.chose(target.answer) { scales[index] *= wanted / found }
  }
}

spec fn has_same_forms(weighted: [Person], people: [Person]) -> Bool {
  weighted.size == people.size and every index in 0..people.size {
    weighted[index].id == people[index].id and weighted[index].ticks == people[index].ticks
  }
}

fn with_scales(people: [Person], scales: [F64]) -> List<Person> {
  proved require scales_alike(people, scales)
  claim has_same_forms(result, people)
  claim weighs_alike(result)

  List.filled_by(people.size, index => Person { ..people[index], weight: to_weight(scales[index]) })
}

// Even the most over-represented person keeps a little weight.
fn to_weight(scale: F64) -> Weight { (scale * F64(unit_weight)).round().to_int_clamped(1) }
