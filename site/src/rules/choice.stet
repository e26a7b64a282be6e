// What a row of figures counts, on a card or in a table.
import ./cut { Cut }
import ./person { Person }
import ./questionnaire { Answer, Question }

// One answer, or any of those that were clicked under a question.
pub type Choice = single(Answer) | combined(question: Question, answers: List<Answer>)

pub fn Choice.question(self) -> Question {
  match self {
    :single(answer) => answer.question
    :combined(question, _) => question
  }
}

pub fn Choice.label(self) -> Text {
  match self {
    :single(answer) => answer.label
    :combined(_, answers) => answers.map(answer => answer.label).join(" or ")
  }
}

// A row counts people and not ticks, so someone who gave two of its answers is in it once.
pub fn Choice.is_made_by(self, person: Person) -> Bool {
  match self {
    :single(answer) => person.chose(answer)
    :combined(_, answers) => answers.any(answer => person.chose(answer))
  }
}

// A question's rows: its answers, and then the clicked ones together, if there are two or more.
pub fn choices_for(question: Question, clicked: Cut) -> List<Choice> {
  singles = question.answers().map(answer => Choice.single(answer))
  picked = clicked.answers_to(question)
  if picked.size < 2 { singles } else { singles + [Choice.combined(question, picked)] }
}
