// A cut is the set of answers that have been clicked, which picks out a group of people.
import ./person { Outcome, Person }
import ./questionnaire { Answer, Question }

pub data Cut { answers: List<Answer> = [] }

pub fn Cut.is_everyone(self) -> Bool { @answers.is_empty() }

// Either none of this question's answers was clicked, or the person gave one that was.
pub spec fn Cut.admits_on(self, question: Question, person: Person) -> Bool {
  opaque

  (every answer in @answers { answer.question != question })
    or (any answer in @answers { answer.question == question and person.chose(answer) })
}

// Answers to the same question widen the group, and answers to different questions narrow it.
pub fn Cut.includes(self, person: Person) -> Bool {
  claim result == every question: Question { @admits_on(question, person) }

  @answers.all(picked => {
    @answers.any(answer => answer.question == picked.question and person.chose(answer))
  })
}

// The person answered every question in the cut, whether or not with an answer that was clicked.
pub spec fn Cut.is_answered_by(self, person: Person) -> Bool {
  every answer in @answers { person.outcome(answer.question) == :answered }
}

// What a form says about the cut's questions, taken together. Someone who wasn't asked one of them
// and skipped another counts as not asked.
pub fn Cut.outcome(self, person: Person) -> Outcome {
  claim (result == :answered) == @is_answered_by(person)
  claim (result == :not_asked) == any answer in @answers { not person.was_asked(answer.question) }

  if @answers.any(answer => not person.was_asked(answer.question)) { return :not_asked }
  if @answers.any(answer => person.outcome(answer.question) == :skipped) { return :skipped }
  :answered
}

pub fn Cut.toggled(self, answer: Answer) -> Cut {
  claim result.answers.has(answer) == not @answers.has(answer)
  claim every other: Answer {
    other == answer or result.answers.has(other) == @answers.has(other)
  }

  if @answers.has(answer) {
    return Cut { answers: @answers.filter(other => other != answer) }
  }

  Cut { answers: @answers + [answer] }
}

pub fn Cut.without(self, question: Question) -> Cut {
  claim every answer: Answer {
    result.answers.has(answer) == (@answers.has(answer) and answer.question != question)
  }

  claim (result == self) == every answer in @answers { answer.question != question }

  Cut { answers: @answers.filter(answer => answer.question != question) }
}

// Taking a question out of a cut lifts that question's condition, and keeps all the others.
pub proof fn without_lifts_one_condition(cut: Cut, question: Question, person: Person) {
  claim cut.without(question).includes(person)
    == every other: Question { other == question or cut.admits_on(other, person) }

  rest = cut.without(question)
  prove rest.admits_on(question, person)
  prove every other: Question {
    if other != question {
      rest.admits_on(other, person) == cut.admits_on(other, person)
    }
  } by {
    same_clicks_admit_alike(rest, cut, other, person)
  }
}

// Clicking an answer to a further question keeps just those of the group who gave it.
pub proof fn further_click_narrows(cut: Cut, click: Answer, narrower: Cut, people: [Person]) {
  require every answer in cut.answers { answer.question != click.question }
  require identical(narrower, cut.toggled(click))
  claim identical(
    people.filter(person => narrower.includes(person)),
    people.filter(person => cut.includes(person)).filter(person => person.chose(click)),
  )

  if people.last() is some(last) {
    prove narrower.includes(last) == (cut.includes(last) and last.chose(click))
    further_click_narrows(cut, click, narrower, people[..people.size - 1])
  }
}

// Nobody is counted as giving an answer to a question that they skipped or were never asked.
pub proof fn members_answered_what_was_clicked(cut: Cut, person: Person) {
  require cut.includes(person)
  claim every answer in cut.answers { person.outcome(answer.question) == :answered }
}

// A link is read back in the questionnaire's order, and has to pick the people that the clicks did.
pub proof fn order_of_clicks_is_ignored(first: Cut, second: Cut, person: Person) {
  require every answer: Answer { first.answers.has(answer) == second.answers.has(answer) }
  claim first.includes(person) == second.includes(person)

  prove every question: Question {
    first.admits_on(question, person) == second.admits_on(question, person)
  } by {
    same_clicks_admit_alike(first, second, question, person)
  }
}

proof fn same_clicks_admit_alike(first: Cut, second: Cut, question: Question, person: Person) {
  require every answer in first.answers {
    answer.question != question or second.answers.has(answer)
  }

  require every answer in second.answers {
    answer.question != question or first.answers.has(answer)
  }

  claim first.admits_on(question, person) == second.admits_on(question, person)
}

pub fn Cut.questions(self) -> List<Question> {
  Question.all.filter(question => @answers.any(answer => answer.question == question))
}

// The clicked answers to a question, in that question's order.
pub fn Cut.answers_to(self, question: Question) -> List<Answer> {
  claim every answer: Answer {
    result.has(answer) == (@answers.has(answer) and answer.question == question)
  }

  question.answers().filter(answer => @answers.has(answer))
}

// One question's part of the cut, such as "Age: 18–29 or 30–44".
pub fn Cut.describe_part(self, question: Question) -> Text {
  picked = @answers_to(question)
  "{question.topic}: {picked.map(answer => answer.label).join(" or ")}"
}

pub fn Cut.describe(self) -> Text {
  if @is_everyone() { return "Everyone" }
  @questions().map(question => @describe_part(question)).join(", and ")
}

// Those who didn't answer a question in the cut are on neither side, since nobody knows what they
// would have said.
pub data Split {
  group: List<Person> = [],
  others: List<Person> = [],
  not_asked: List<Person> = [],
  skipped: List<Person> = [],
}

pub fn Cut.split(self, people: [Person]) -> Split {
  claim result.group == people.filter(person => @includes(person))
  claim result.others == people.filter(person => not @includes(person) and @is_answered_by(person))
  claim result.not_asked == people.filter(person => @outcome(person) == :not_asked)
  claim result.skipped == people.filter(person => @outcome(person) == :skipped)

  // Nobody is lost, or counted twice.
  claim result.group.size + result.others.size + result.not_asked.size + result.skipped.size
    == people.size

  // Filtering never changes anyone's weight, so none is gained or lost.
  claim result.group.sum(person => person.weight)
      + result.others.sum(person => person.weight)
      + result.not_asked.sum(person => person.weight)
      + result.skipped.sum(person => person.weight)
    == people.sum(person => person.weight)

  var split = Split {}
  for person in people {
    prove if @includes(person) { @outcome(person) == :answered }
    match @outcome(person) {
      :answered if @includes(person) => split.group.push(person)
      :answered => split.others.push(person)
      :not_asked => split.not_asked.push(person)
      :skipped => split.skipped.push(person)
    }
  }

  split
}

// Taking out those who didn't answer leaves both sides as they were.
pub proof fn sides_ignore_blanks(cut: Cut, people: [Person]) {
  spec kept = people.filter(it => cut.is_answered_by(it))
  claim identical(kept.filter(it => cut.includes(it)), people.filter(it => cut.includes(it)))
  claim identical(
    kept.filter(it => not cut.includes(it) and cut.is_answered_by(it)),
    people.filter(it => not cut.includes(it) and cut.is_answered_by(it)),
  )

  if people.last() is some(last) {
    prove if cut.includes(last) { cut.is_answered_by(last) }
    sides_ignore_blanks(cut, people[..people.size - 1])
  }
}

// How many people are in each part of a split, unweighted.
pub data SplitCounts { group: Int, others: Int, not_asked: Int, skipped: Int }

pub fn SplitCounts.left_out(self) -> Int { @not_asked + @skipped }

pub fn SplitCounts.total(self) -> Int { @group + @others + @left_out() }

pub fn Split.counts(self) -> SplitCounts {
  SplitCounts {
    group: @group.size,
    others: @others.size,
    not_asked: @not_asked.size,
    skipped: @skipped.size,
  }
}
