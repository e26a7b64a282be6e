// What a row of figures counts, on a card or in a table.
import ./cut { Cut, without_lifts_one_condition }
import ./person { Person }
import ./questionnaire { Answer, Question, answers_are_distinct }

// One answer, or any of those that were clicked under a question.
pub type Choice = single(Answer) | combined(question: Question, answers: List<Answer>)

pub fn Choice.question(self) -> Question {
  match self {
    :single(answer) => answer.question
    :combined(question, _) => question
  }
}

pub spec fn Choice.belongs_to(self, question: Question) -> Bool {
  @question() == question
    and if self is :combined(_, answers) {
      every answer in answers { answer.question == question }
    }
}

pub fn Choice.label(self) -> Text {
  match self {
    :single(answer) => answer.label
    :combined(_, answers) => answers.map(answer => answer.label).join(" or ")
  }
}

// No two rows on a page have the same name, so it's what their ids are made from.
pub fn Choice.name(self) -> Text {
  match self {
    :single(answer) => answer.name
    :combined(question, _) => "{question.name}-combined"
  }
}

pub fn Choice.is_combined(self) -> Bool { self is :combined(_, _) }

// Whether one person could have given two of its answers, so that it isn't the sum of their rows.
pub fn Choice.can_overlap(self) -> Bool { @is_combined() and @question().kind == :several_answers }

// A row counts people and not ticks, so someone who gave two of its answers is in it once.
pub fn Choice.is_made_by(self, person: Person) -> Bool {
  claim if self is :single(answer) { result == person.chose(answer) }
  claim if self is :combined(_, answers) {
    result == any answer in answers { person.chose(answer) }
  }

  match self {
    :single(answer) => person.chose(answer)
    :combined(_, answers) => answers.any(answer => person.chose(answer))
  }
}

// A question's rows: its answers, and then the clicked ones together, if there are two or more.
pub fn choices_for(question: Question, clicked: Cut) -> List<Choice> {
  spec listed = question.answers()
  spec has_two = any first in clicked.answers {
    any second in clicked.answers {
      first != second and first.question == question and second.question == question
    }
  }

  claim result.size == listed.size + if has_two { 1 } else { 0 }
  claim every at in 0..listed.size { result[at] == :single(listed[at]) }
  claim if has_two {
    result[listed.size] is :combined(_, answers)
      and answers == listed.filter(answer => clicked.answers.has(answer))
  }

  claim every choice in result { choice.belongs_to(question) }

  proof answers_are_distinct(question)
  singles = question.answers().map(answer => Choice.single(answer))
  picked = clicked.answers_to(question)
  prove if picked.size >= 2 {
    picked[0] != picked[1] and clicked.answers.has(picked[0]) and clicked.answers.has(picked[1])
  }

  if picked.size < 2 { singles } else { singles + [Choice.combined(question, picked)] }
}

// Of the people on its card, a combined row has just those whom the clicks pick out.
pub proof fn combined_row_is_the_clicked_group(
  question: Question,
  clicked: Cut,
  choice: Choice,
  person: Person,
) {
  require choices_for(question, clicked).has(choice) and choice is :combined(_, _)
  claim clicked.includes(person)
    == (clicked.without(question).includes(person) and choice.is_made_by(person))

  prove choice.is_made_by(person) == clicked.admits_on(question, person)

  without_lifts_one_condition(clicked, question, person)
}

// Where nobody gave two of its answers, a combined row is exactly the sum of their rows.
pub proof fn combined_row_adds_up(people: [Person], choice: Choice, answers: [Answer]) {
  spec counted = people.filter(person => choice.is_made_by(person))

  require choice is :combined(_, picked) and identical(picked[..], answers)
  require every person in people { answers.count(answer => person.chose(answer)) <= 1 }

  claim counted.size == answers.sum(answer => count_of(people, answer))
  claim counted.sum(person => person.weight) == answers.sum(answer => weight_of(people, answer))

  if not people.is_empty() {
    combined_row_adds_up(people[..people.size - 1], choice, answers)
  }

  last_person_adds(people, answers)
}

spec fn count_of(people: [Person], answer: Answer) -> Int {
  people.filter(person => person.chose(answer)).size
}

spec fn weight_of(people: [Person], answer: Answer) -> Int {
  people.filter(person => person.chose(answer)).sum(person => person.weight)
}

// The sum of the rows has a person once for each of those answers that they gave.
proof fn last_person_adds(people: [Person], answers: [Answer]) {
  spec count = answers.sum(answer => count_of(people, answer))
  spec weight = answers.sum(answer => weight_of(people, answer))
  claim if people.last() is some(last) {
    earlier = people[..people.size - 1]
    given = answers.count(answer => last.chose(answer))
    count == answers.sum(answer => count_of(earlier, answer)) + given
      and weight == answers.sum(answer => weight_of(earlier, answer)) + given * last.weight
  } else {
    count == 0 and weight == 0
  }

  if not answers.is_empty() { last_person_adds(people, answers[..answers.size - 1]) }
}
