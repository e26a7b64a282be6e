// A cross-table: one question's figures, side by side for each answer to another question.
import ./choice { Choice, choices_for }
import ./cut { Cut, further_click_narrows }
import ./estimate {
  Confidence, Proportion, Verdict, compare, is_large_enough, is_larger_share, points_the_right_way,
}
import ./person { Person }
import ./questionnaire { Answer, Question, answers_are_distinct }
import ./summary {
  Response, Summary, answerers, is_proportion_of, is_response_of, proportion, response, summarize,
}

// What some people said to a question, with a row for each of a table's choices, in order.
pub type Figures { pub readonly response: Response, pub readonly rows: List<Proportion> }
  claim every row in @rows { row.base == @response.base }

spec fn are_figures_of(
  found: Figures,
  people: [Person],
  question: Question,
  choices: [Choice],
) -> Bool {
  is_response_of(found.response, people, question)
    and found.rows.size == choices.size
    and every at in 0..choices.size { is_proportion_of(found.rows[at], people, choices[at]) }
}

fn figures(people: [Person], question: Question, choices: [Choice]) -> Figures {
  proved require every choice in choices { choice.belongs_to(question) }
  claim are_figures_of(result, people, question, choices)

  found = response(people, question)
  rows = choices.map(choice => proportion(people, choice, found.base))
  Figures { response: found, rows }
}

// The people in a table's cut who gave one answer to the column question. If that takes several
// answers, its columns share people and can't be tested against each other. Each then has a `rest`
// instead, who answered the question without giving this answer.
pub data Column { key answer: Answer, group: Figures, rest: Figures? }

spec fn choosers(members: [Person], answer: Answer) -> [Person] {
  members.filter(person => person.chose(answer))
}

spec fn other_answerers(members: [Person], answer: Answer) -> [Person] {
  members.filter(it => it.outcome(answer.question) == :answered and not it.chose(answer))
}

spec fn is_column_of(
  column: Column,
  members: [Person],
  question: Question,
  choices: [Choice],
) -> Bool {
  are_figures_of(column.group, choosers(members, column.answer), question, choices)
    and (column.rest is none) == (column.answer.question.kind == :one_answer)
    and if column.rest is some(rest) {
      are_figures_of(rest, other_answerers(members, column.answer), question, choices)
    }
}

fn column_for(members: [Person], answer: Answer, question: Question, choices: [Choice]) -> Column {
  proved require every choice in choices { choice.belongs_to(question) }
  claim result.answer == answer and is_column_of(result, members, question, choices)

  group = figures(members.filter(person => person.chose(answer)), question, choices)
  if answer.question.kind == :one_answer { return Column { answer, group, rest: none } }
  rest = members.filter(it => it.outcome(answer.question) == :answered and not it.chose(answer))
  Column { answer, group, rest: figures(rest, question, choices) }
}

fn columns_for(
  members: [Person],
  question: Question,
  choices: [Choice],
  columns_by: Question,
) -> List<Column> {
  proved require every choice in choices { choice.belongs_to(question) }
  claim result.map(column => column.answer) == columns_by.answers()
  claim every column in result { is_column_of(column, members, question, choices) }

  columns_by.answers().map(answer => column_for(members, answer, question, choices))
}

// The people in Total's base who are in no other column, for not answering the column question.
pub data Unplaced { not_asked: Int, skipped: Int }

spec fn counts_unplaced(found: Unplaced, base: [Person], columns_by: Question) -> Bool {
  found.not_asked == base.count(person => person.outcome(columns_by) == :not_asked)
    and found.skipped == base.count(person => person.outcome(columns_by) == :skipped)
}

fn unplaced(members: [Person], question: Question, columns_by: Question) -> Unplaced {
  claim counts_unplaced(result, answerers(members, question), columns_by)

  base = members.filter(person => person.outcome(question) == :answered)
  Unplaced {
    not_asked: base.count(person => person.outcome(columns_by) == :not_asked),
    skipped: base.count(person => person.outcome(columns_by) == :skipped),
  }
}

pub type Crosstab {
  pub readonly key question: Question,
  pub readonly columns_by: Question,
  pub readonly cut: Cut,
  pub readonly choices: List<Choice>,
  pub readonly total: Figures,
  pub readonly columns: List<Column>,
  pub readonly unplaced: Unplaced,
}
  // An answer names just one column.
  claim every later in 0..@columns.size {
    every earlier in 0..later { @columns[earlier].answer != @columns[later].answer }
  }

// A table isn't cut by the column question either, since that would empty the other columns.
fn crosstab(people: [Person], clicked: Cut, question: Question, columns_by: Question) -> Crosstab {
  spec shown = clicked.without(columns_by).without(question)
  spec inside = people.filter(person => shown.includes(person))
  claim result.question == question and result.columns_by == columns_by and result.cut == shown
  claim result.choices == choices_for(question, clicked.without(columns_by))
  claim are_figures_of(result.total, inside, question, result.choices)
  claim result.columns.map(column => column.answer) == columns_by.answers()
  claim every column in result.columns { is_column_of(column, inside, question, result.choices) }
  claim counts_unplaced(result.unplaced, answerers(inside, question), columns_by)

  // The page compares the two cuts to tell whether a table has to say who it shows.
  claim (result.cut == clicked) == every answer in clicked.answers {
    answer.question != question and answer.question != columns_by
  }

  cut = clicked.without(columns_by).without(question)
  members = people.filter(person => cut.includes(person))
  choices = choices_for(question, clicked.without(columns_by))
  prove identical(members[..], inside)
  proof answers_are_distinct(columns_by)
  Crosstab {
    question,
    columns_by,
    cut,
    choices,
    total: figures(members, question, choices),
    columns: columns_for(members, question, choices, columns_by),
    unplaced: unplaced(members, question, columns_by),
  }
}

pub fn tabulate(people: [Person], clicked: Cut, columns_by: Question) -> List<Crosstab> {
  claim result.map(found => found.question) == Question.all.filter(it => it != columns_by)
  claim every found in result {
    identical(found, crosstab(people, clicked, found.question, columns_by))
  }

  questions = Question.all.filter(question => question != columns_by)
  crosstabs = questions.map(question => crosstab(people, clicked, question, columns_by))
  prove every at in 0..questions.size { crosstabs[at].question == questions[at] }
  crosstabs
}

spec fn agrees_with(found: Figures, card: Summary) -> Bool {
  found.response == card.group and found.rows == card.rows.map(row => row.group)
}

// Total has what Results shows for the table's cut alone. The clicks on the table's own question
// cut neither of them, and give both their combined row.
pub proof fn total_agrees_with_results(
  people: [Person],
  clicked: Cut,
  question: Question,
  columns_by: Question,
  confidence: Confidence,
) {
  spec found = crosstab(people, clicked, question, columns_by)
  spec kept = clicked.without(columns_by)
  claim agrees_with(found.total, summarize(people, kept, question, confidence))

  same_people_agree(
    found.total,
    summarize(people, kept, question, confidence),
    people.filter(person => kept.without(question).includes(person)),
    choices_for(question, kept),
  )
}

// A column has what Results shows once its answer is clicked, on top of the table's cut.
pub proof fn column_agrees_with_results(
  people: [Person],
  clicked: Cut,
  question: Question,
  columns_by: Question,
  confidence: Confidence,
  column: Column,
) {
  spec found = crosstab(people, clicked, question, columns_by)

  require question != columns_by and found.columns.has(column)

  claim agrees_with(
    column.group,
    summarize(people, clicked.without(columns_by).toggled(column.answer), question, confidence),
  )

  prove column.answer.question == columns_by
  one_more_click_agrees(
    people,
    clicked.without(columns_by),
    clicked.without(columns_by).toggled(column.answer),
    question,
    confidence,
    column,
  )
}

proof fn one_more_click_agrees(
  people: [Person],
  cut: Cut,
  narrower: Cut,
  question: Question,
  confidence: Confidence,
  column: Column,
) {
  spec shown = cut.without(question)
  spec inside = choosers(people.filter(person => shown.includes(person)), column.answer)
  spec choices = choices_for(question, cut)

  require are_figures_of(column.group, inside, question, choices)
  require column.answer.question != question
  require every it in cut.answers { it.question != column.answer.question }
  require identical(narrower, cut.toggled(column.answer))

  claim agrees_with(column.group, summarize(people, narrower, question, confidence))

  prove identical(narrower.answers_to(question), cut.answers_to(question))
  prove identical(choices_for(question, narrower), choices)
  prove identical(narrower.without(question), shown.toggled(column.answer))
  further_click_narrows(shown, column.answer, narrower.without(question), people)
  same_people_agree(
    column.group,
    summarize(people, narrower, question, confidence),
    inside,
    choices,
  )
}

proof fn same_people_agree(found: Figures, card: Summary, people: [Person], choices: [Choice]) {
  require are_figures_of(found, people, card.question, choices)
  require is_response_of(card.group, people, card.question)
  require card.rows.map(row => row.choice) == choices
  require every row in card.rows { is_proportion_of(row.group, people, row.choice) }
  claim agrees_with(found, card)
}

spec fn has_thirty(found: Figures) -> Bool { found.response.base.effective_count() >= 30 }

// Whether the column is large enough to test, and so is something that it can be compared with.
pub fn Crosstab.is_tested(self, column: Column) -> Bool {
  claim result
    == (has_thirty(column.group) and match column.rest {
      some(rest) => has_thirty(rest)
      none => any other in @columns { other.answer != column.answer and has_thirty(other.group) }
    })

  if not is_large_enough(column.group.response.base) { return false }
  if column.rest is some(rest) { return is_large_enough(rest.response.base) }
  @columns.any(
    other => other.answer != column.answer and is_large_enough(other.group.response.base)
  )
}

// What a cell's tests found. One in a lettered column lists the columns that it's clearly `above`,
// and is never marked lower.
pub data Mark { verdict: Verdict, above: List<Answer> = [] }

pub fn Crosstab.mark(self, column: Column, row: Int, confidence: Confidence) -> Mark {
  spec cell = column.group.rows[row]
  claim if column.rest is some(rest) {
    result.above.is_empty() and result.verdict == compare(cell, rest.rows[row], confidence)
  }

  claim if column.rest is none {
    result.verdict != :lower and result.verdict.is_marked == not result.above.is_empty()
  }

  claim if column.rest is none and result.verdict != :too_few {
    result.above
      == @columns
        .filter(
          it => it.answer != column.answer
            and compare(cell, it.group.rows[row], confidence) == :higher
        )
        .map(it => it.answer)
  }

  // A cell that wasn't tested never passes for one with no clear difference.
  claim (result.verdict == :too_few) == not @is_tested(column)

  // No mark rests on a small sample, on either side, or points the wrong way.
  claim if result.verdict.is_marked { has_thirty(column.group) }
  claim if result.verdict.is_marked and column.rest is some(rest) {
    has_thirty(rest) and points_the_right_way(result.verdict, cell, rest.rows[row])
  }

  claim every other in @columns {
    if result.above.has(other.answer) {
      has_thirty(other.group) and is_larger_share(cell, other.group.rows[row])
    }
  }

  ours = column.group.rows[row]
  if column.rest is some(rest) {
    return Mark { verdict: compare(ours, rest.rows[row], confidence) }
  }

  if not @is_tested(column) { return Mark { verdict: :too_few } }
  beaten = @columns.filter(other => {
    other.answer != column.answer and compare(ours, other.group.rows[row], confidence) == :higher
  })

  if beaten.is_empty() { return Mark { verdict: :unclear } }
  Mark { verdict: :higher, above: beaten.map(other => other.answer) }
}

pub proof fn no_two_columns_are_above_each_other(
  found: Crosstab,
  first: Column,
  second: Column,
  row: Int,
  confidence: Confidence,
) {
  require found.columns.has(first) and found.columns.has(second)
  require found.mark(first, row, confidence) returns _
  require found.mark(second, row, confidence) returns _
  claim not (found.mark(first, row, confidence).above.has(second.answer)
    and found.mark(second, row, confidence).above.has(first.answer))
}

pub proof fn nobody_is_on_both_sides(members: [Person], answer: Answer, other: Answer) {
  claim every person in choosers(members, answer) {
    not other_answerers(members, answer).has(person)
  }

  // Lettered columns rely on each form having at most one answer to their question.
  claim if other != answer and other.question == answer.question {
    every person in choosers(members, answer) {
      person.answers_to(answer.question).size > 1 or not choosers(members, other).has(person)
    }
  }
}
