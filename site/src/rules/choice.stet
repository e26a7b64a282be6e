// What a row of figures counts, on a card or in a table.
import ./person { Person }
import ./questionnaire { Answer, Question }

pub type Choice = single(Answer)

pub fn Choice.question(self) -> Question {
  match self {
    :single(answer) => answer.question
  }
}

pub fn Choice.label(self) -> Text {
  match self {
    :single(answer) => answer.label
  }
}

pub fn Choice.is_made_by(self, person: Person) -> Bool {
  match self {
    :single(answer) => person.chose(answer)
  }
}

// A question's rows, in order.
pub fn choices_for(question: Question) -> List<Choice> {
  question.answers().map(answer => Choice.single(answer))
}
