// A cut is the set of answers that have been clicked, which picks out a group of people.
import ./person { Person }
import ./questionnaire { Answer, Question }

pub data Cut { answers: List<Answer> = [] }

pub fn Cut.is_everyone(self) -> Bool { @answers.is_empty() }

// Answers to the same question widen the group, and answers to different questions narrow it.
pub fn Cut.includes(self, person: Person) -> Bool {
  @answers.all(picked => {
    @answers.any(answer => answer.question == picked.question and person.chose(answer))
  })
}

pub fn Cut.toggled(self, answer: Answer) -> Cut {
  claim result.answers.has(answer) == not @answers.has(answer)
  claim every other: Answer {
    other == answer or result.answers.has(other) == @answers.has(other)
  }

  if @answers.has(answer) {
    return Cut { answers: @answers.filter(other => other != answer) }
  }

  Cut { answers: @answers + [answer] }
}

pub fn Cut.without(self, question: Question) -> Cut {
  Cut { answers: @answers.filter(answer => answer.question != question) }
}

pub fn Cut.questions(self) -> List<Question> {
  Question.all.filter(question => @answers.any(answer => answer.question == question))
}

// One question's part of the cut, such as "Age: 18–29 or 30–44".
pub fn Cut.describe_part(self, question: Question) -> Text {
  picked = question.answers().filter(answer => @answers.has(answer))
  "{question.topic}: {picked.map(answer => answer.label).join(" or ")}"
}

pub fn Cut.describe(self) -> Text {
  if @is_everyone() { return "Everyone" }
  @questions().map(question => @describe_part(question)).join(", and ")
}

pub data Split { group: List<Person>, others: List<Person> }

pub fn Cut.split(self, people: [Person]) -> Split {
  claim result.group == people.filter(person => @includes(person))
  claim result.others == people.filter(person => not @includes(person))

  // Filtering never changes anyone's weight, so none is gained or lost.
  claim result.group.sum(person => person.weight) + result.others.sum(person => person.weight)
    == people.sum(person => person.weight)

  var group = List<Person>(), others = List<Person>()
  for person in people {
    if @includes(person) { group.push(person) } else { others.push(person) }
  }

  Split { group, others }
}
