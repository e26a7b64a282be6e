// A cross-table: one question's figures, side by side for each answer to another question.
import ./cut { Cut }
import ./estimate { Confidence, Proportion, Verdict, compare, is_large_enough }
import ./person { Person }
import ./questionnaire { Answer, Question }
import ./summary { Response, proportion, response }

// What some people said to a question, with a row for each of its answers, in order.
pub type Figures { pub readonly response: Response, pub readonly rows: List<Proportion> }

fn figures(people: [Person], question: Question) -> Figures {
  found = response(people, question)
  rows = question.answers().map(answer => proportion(people, answer, found.base))
  Figures { response: found, rows }
}

// The people in a table's cut who gave one answer to the column question. If that takes several
// answers, its columns share people and can't be tested against each other. Each then has a `rest`
// instead, who answered the question without giving this answer.
pub data Column { key answer: Answer, group: Figures, rest: Figures? }

fn column_for(members: [Person], answer: Answer, question: Question) -> Column {
  group = figures(members.filter(person => person.chose(answer)), question)
  if answer.question.kind == :one_answer { return Column { answer, group, rest: none } }
  rest = members.filter(it => it.outcome(answer.question) == :answered and not it.chose(answer))
  Column { answer, group, rest: figures(rest, question) }
}

// The people in Total's base who are in no other column, for not answering the column question.
pub data Unplaced { not_asked: Int, skipped: Int }

fn unplaced(members: [Person], question: Question, columns_by: Question) -> Unplaced {
  base = members.filter(person => person.outcome(question) == :answered)
  Unplaced {
    not_asked: base.count(person => person.outcome(columns_by) == :not_asked),
    skipped: base.count(person => person.outcome(columns_by) == :skipped),
  }
}

pub data Crosstab {
  key question: Question,
  columns_by: Question,
  cut: Cut,
  total: Figures,
  columns: List<Column>,
  unplaced: Unplaced,
}

// A table isn't cut by the column question either, since that would empty the other columns.
fn crosstab(people: [Person], clicked: Cut, question: Question, columns_by: Question) -> Crosstab {
  cut = clicked.without(columns_by).without(question)
  members = people.filter(person => cut.includes(person))
  Crosstab {
    question,
    columns_by,
    cut,
    total: figures(members, question),
    columns: columns_by.answers().map(answer => column_for(members, answer, question)),
    unplaced: unplaced(members, question, columns_by),
  }
}

pub fn tabulate(people: [Person], clicked: Cut, columns_by: Question) -> List<Crosstab> {
  Question.all
    .filter(question => question != columns_by)
    .map(question => crosstab(people, clicked, question, columns_by))
}

// Whether the column is large enough to test, and so is something that it can be compared with.
pub fn Crosstab.is_tested(self, column: Column) -> Bool {
  if not is_large_enough(column.group.response.base) { return false }
  if column.rest is some(rest) { return is_large_enough(rest.response.base) }
  @columns.any(
    other => other.answer != column.answer and is_large_enough(other.group.response.base)
  )
}

// What a cell's tests found. One in a lettered column lists the columns that it's clearly `above`,
// and is never marked lower.
pub data Mark { verdict: Verdict, above: List<Answer> = [] }

pub fn Crosstab.mark(self, column: Column, row: Int, confidence: Confidence) -> Mark {
  ours = column.group.rows[row]
  if column.rest is some(rest) {
    return Mark { verdict: compare(ours, rest.rows[row], confidence) }
  }

  if not @is_tested(column) { return Mark { verdict: :too_few } }
  beaten = @columns.filter(other => {
    other.answer != column.answer and compare(ours, other.group.rows[row], confidence) == :higher
  })

  if beaten.is_empty() { return Mark { verdict: :unclear } }
  Mark { verdict: :higher, above: beaten.map(other => other.answer) }
}
