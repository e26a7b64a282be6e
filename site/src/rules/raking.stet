// Raking scales the weights to match the age targets, then the region targets, and repeats, since
// fixing one disturbs the other a little less each time.
import ./person { Person, Weight, unit_weight }
import ./questionnaire { Answer, Question }
import ./tally { tally }
import ./targets { Target, Targets, weighting_questions }

// Ordinary targets take about five steps. Ones that still don't match by now are given up on.
const most_steps = 200

// The sample just after it was scaled to match one question.
pub data Step { question: Question, people: List<Person> }

pub data Raking { steps: List<Step>, people: List<Person> }

pub fn weighted_share(people: [Person], answer: Answer) -> F64 {
  F64(tally(people, person => person.chose(answer)).weight) / F64(tally(people, _ => true).weight)
}

// The share is within a hundredth of a percentage point of its target.
spec fn matches(people: [Person], target: Target) -> Bool {
  whole = people.sum(person => person.weight)
  part = people.filter(person => person.chose(target.answer)).sum(person => person.weight)
  whole * (target.percent * 100 - 1) <= part * 10_000 <= whole * (target.percent * 100 + 1)
}

pub fn is_met(people: [Person], target: Target) -> Bool {
  claim result == matches(people, target)

  whole = tally(people, _ => true).weight
  part = tally(people, person => person.chose(target.answer)).weight
  (part * 100 - whole * target.percent).abs() * 100 <= whole
}

// It's none if no weights were found, as when nobody at all answered from one of the regions.
pub fn rake(people: [Person], targets: Targets) -> Raking? {
  claim if result is some(raking) {
    every target in targets.all { matches(raking.people, target) }
  }

  claim if result is some(raking) { has_same_forms(raking.people, people) }

  var scales = List.filled(people.size, 1.0), steps = List<Step>()
  for index in 0..most_steps {
    question = weighting_questions[index % weighting_questions.size]
    for target in targets.of_question(question) { scale_to(target, people, edit scales) }

    weighted = with_scales(people, scales)
    steps.push(Step { question, people: weighted })
    if targets.all.all(target => is_met(weighted, target)) {
      return Raking { steps, people: weighted }
    }
  }

  none
}

fn scale_to(target: Target, people: [Person], edit scales: [F64]) {
  positions = List.filled_by(people.size, index => index)
  members = positions.filter(index => people[index].chose(target.answer))
  wanted = F64(people.size) * F64(target.percent) / 100.0
  found = members.sum(index => scales[index])
  for index in members { scales[index] *= wanted / found }
}

spec fn has_same_forms(weighted: [Person], people: [Person]) -> Bool {
  weighted.size == people.size and every index in 0..people.size {
    weighted[index].id == people[index].id and weighted[index].ticks == people[index].ticks
  }
}

fn with_scales(people: [Person], scales: [F64]) -> List<Person> {
  claim has_same_forms(result, people)

  List.filled_by(people.size, index => Person { ..people[index], weight: to_weight(scales[index]) })
}

// Even the most over-represented person keeps a little weight.
fn to_weight(scale: F64) -> Weight { (scale * F64(unit_weight)).round().to_int_clamped(1) }
