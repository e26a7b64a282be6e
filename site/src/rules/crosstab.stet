// A cross-table: one question's figures, side by side for each answer to another question.
// This file builds the tables, and mark.stet tests their cells.
import ./choice { Choice, choices_for }
import ./cut { Cut, further_click_narrows }
import ./estimate { Confidence, Proportion }
import ./person { Person }
import ./questionnaire { Answer, Question, answers_are_distinct }
import ./summary {
  Summary, Turnout, answerers, is_proportion_of, is_turnout_of, proportion, summarize, turnout,
}

part crosstab_proofs

// What some people said to a question, with a row for each of a table's choices, in order.
pub type Breakdown { pub readonly turnout: Turnout, pub readonly rows: List<Proportion> }
  claim every row in @rows { row.base == @turnout.base }

spec fn is_breakdown_of(
  found: Breakdown,
  people: [Person],
  question: Question,
  choices: [Choice],
) -> Bool {
  is_turnout_of(found.turnout, people, question)
    and found.rows.size == choices.size
    and every at in 0..choices.size { is_proportion_of(found.rows[at], people, choices[at]) }
}

fn breakdown(people: [Person], question: Question, choices: [Choice]) -> Breakdown {
  proved require every choice in choices { choice.belongs_to(question) }
  claim is_breakdown_of(result, people, question, choices)

  found = turnout(people, question)
  rows = choices.map(choice => proportion(people, choice, found.base))
  Breakdown { turnout: found, rows }
}

// The people in a table's cut who gave one answer to the column question. If that takes several
// answers, its columns share people and can't be tested against each other. Each then has a `rest`
// instead, who answered the question without giving this answer.
pub data Column { key answer: Answer, group: Breakdown, rest: Breakdown? }

spec fn choosers(members: [Person], answer: Answer) -> [Person] {
  members.filter(person => person.chose(answer))
}

spec fn other_answerers(members: [Person], answer: Answer) -> [Person] {
  members.filter(it => it.outcome(answer.question) == :answered and not it.chose(answer))
}

spec fn is_column_of(
  column: Column,
  members: [Person],
  question: Question,
  choices: [Choice],
) -> Bool {
  is_breakdown_of(column.group, choosers(members, column.answer), question, choices)
    and (column.rest is none) == (column.answer.question.kind == :one_answer)
    and if column.rest is some(rest) {
      is_breakdown_of(rest, other_answerers(members, column.answer), question, choices)
    }
}

fn column_for(members: [Person], answer: Answer, question: Question, choices: [Choice]) -> Column {
  proved require every choice in choices { choice.belongs_to(question) }
  claim result.answer == answer and is_column_of(result, members, question, choices)

  group = breakdown(members.filter(person => person.chose(answer)), question, choices)
  if answer.question.kind == :one_answer { return Column { answer, group, rest: none } }
  rest = members.filter(it => it.outcome(answer.question) == :answered and not it.chose(answer))
  Column { answer, group, rest: breakdown(rest, question, choices) }
}

fn columns_for(
  members: [Person],
  question: Question,
  choices: [Choice],
  columns_by: Question,
) -> List<Column> {
  proved require every choice in choices { choice.belongs_to(question) }
  claim result.map(column => column.answer) == columns_by.answers()
  claim every column in result { is_column_of(column, members, question, choices) }

  columns_by.answers().map(answer => column_for(members, answer, question, choices))
}

// The people in Total's base who are in no other column, for not answering the column question.
pub data Unplaced { not_asked: Int, skipped: Int }

spec fn counts_unplaced(found: Unplaced, base: [Person], columns_by: Question) -> Bool {
  found.not_asked == base.count(person => person.outcome(columns_by) == :not_asked)
    and found.skipped == base.count(person => person.outcome(columns_by) == :skipped)
}

fn unplaced(members: [Person], question: Question, columns_by: Question) -> Unplaced {
  claim counts_unplaced(result, answerers(members, question), columns_by)

  base = members.filter(person => person.outcome(question) == :answered)
  Unplaced {
    not_asked: base.count(person => person.outcome(columns_by) == :not_asked),
    skipped: base.count(person => person.outcome(columns_by) == :skipped),
  }
}

pub type Crosstab {
  pub readonly key question: Question,
  pub readonly columns_by: Question,
  pub readonly cut: Cut,
  pub readonly choices: List<Choice>,
  pub readonly total: Breakdown,
  pub readonly columns: List<Column>,
  pub readonly unplaced: Unplaced,
}
  // An answer names just one column.
  claim every later in 0..@columns.size {
    every earlier in 0..later { @columns[earlier].answer != @columns[later].answer }
  }

// A table isn't cut by the column question either, since that would empty the other columns.
fn crosstab(people: [Person], clicked: Cut, question: Question, columns_by: Question) -> Crosstab {
  spec shown = clicked.without(columns_by).without(question)
  spec inside = people.filter(person => shown.includes(person))
  claim result.question == question and result.columns_by == columns_by and result.cut == shown
  claim result.choices == choices_for(question, clicked.without(columns_by))
  claim is_breakdown_of(result.total, inside, question, result.choices)
  claim result.columns.map(column => column.answer) == columns_by.answers()
  claim every column in result.columns { is_column_of(column, inside, question, result.choices) }
  claim counts_unplaced(result.unplaced, answerers(inside, question), columns_by)

  // The page compares the two cuts to tell whether a table has to say who it shows.
  claim (result.cut == clicked) == every answer in clicked.answers {
    answer.question != question and answer.question != columns_by
  }

  cut = clicked.without(columns_by).without(question)
  members = people.filter(person => cut.includes(person))
  choices = choices_for(question, clicked.without(columns_by))
  prove identical(members[..], inside)
  proof answers_are_distinct(columns_by)
  Crosstab {
    question,
    columns_by,
    cut,
    choices,
    total: breakdown(members, question, choices),
    columns: columns_for(members, question, choices, columns_by),
    unplaced: unplaced(members, question, columns_by),
  }
}

pub fn tabulate(people: [Person], clicked: Cut, columns_by: Question) -> List<Crosstab> {
  claim result.map(found => found.question) == Question.all.filter(it => it != columns_by)
  claim every found in result {
    identical(found, crosstab(people, clicked, found.question, columns_by))
  }

  questions = Question.all.filter(question => question != columns_by)
  crosstabs = questions.map(question => crosstab(people, clicked, question, columns_by))
  prove every at in 0..questions.size { crosstabs[at].question == questions[at] }
  crosstabs
}
