// Proofs that a table agrees with Results, and that none of its tests has a person on both sides.
part of crosstab

spec fn agrees_with(found: Breakdown, card: Summary) -> Bool {
  found.turnout == card.group and found.rows == card.rows.map(row => row.group)
}

// Total has what Results shows for the table's cut alone. The clicks on the table's own question
// cut neither of them, and give both their combined row.
pub proof fn total_agrees_with_results(
  people: [Person],
  clicked: Cut,
  question: Question,
  columns_by: Question,
  confidence: Confidence,
) {
  spec found = crosstab(people, clicked, question, columns_by)
  spec kept = clicked.without(columns_by)
  claim agrees_with(found.total, summarize(people, kept, question, confidence))

  same_people_agree(
    found.total,
    summarize(people, kept, question, confidence),
    people.filter(person => kept.without(question).includes(person)),
    choices_for(question, kept),
  )
}

// A column has what Results shows once its answer is clicked, on top of the table's cut.
pub proof fn column_agrees_with_results(
  people: [Person],
  clicked: Cut,
  question: Question,
  columns_by: Question,
  confidence: Confidence,
  column: Column,
) {
  spec found = crosstab(people, clicked, question, columns_by)

  require question != columns_by and found.columns.has(column)

  claim agrees_with(
    column.group,
    summarize(people, clicked.without(columns_by).toggled(column.answer), question, confidence),
  )

  prove column.answer.question == columns_by
  one_more_click_agrees(
    people,
    clicked.without(columns_by),
    clicked.without(columns_by).toggled(column.answer),
    question,
    confidence,
    column,
  )
}

proof fn one_more_click_agrees(
  people: [Person],
  cut: Cut,
  narrower: Cut,
  question: Question,
  confidence: Confidence,
  column: Column,
) {
  spec shown = cut.without(question)
  spec inside = choosers(people.filter(person => shown.includes(person)), column.answer)
  spec choices = choices_for(question, cut)

  require is_breakdown_of(column.group, inside, question, choices)
  require column.answer.question != question
  require every it in cut.answers { it.question != column.answer.question }
  require identical(narrower, cut.toggled(column.answer))

  claim agrees_with(column.group, summarize(people, narrower, question, confidence))

  prove identical(narrower.answers_to(question), cut.answers_to(question))
  prove identical(choices_for(question, narrower), choices)
  prove identical(narrower.without(question), shown.toggled(column.answer))
  further_click_narrows(shown, column.answer, narrower.without(question), people)
  same_people_agree(
    column.group,
    summarize(people, narrower, question, confidence),
    inside,
    choices,
  )
}

proof fn same_people_agree(found: Breakdown, card: Summary, people: [Person], choices: [Choice]) {
  require is_breakdown_of(found, people, card.question, choices)
  require is_turnout_of(card.group, people, card.question)
  require card.rows.map(row => row.choice) == choices
  require every row in card.rows { is_proportion_of(row.group, people, row.choice) }
  claim agrees_with(found, card)
}

pub proof fn nobody_is_on_both_sides(members: [Person], answer: Answer, other: Answer) {
  claim every person in choosers(members, answer) {
    not other_answerers(members, answer).has(person)
  }

  // Lettered columns rely on each form having at most one answer to their question.
  claim if other != answer and other.question == answer.question {
    every person in choosers(members, answer) {
      person.answers_to(answer.question).size > 1 or not choosers(members, other).has(person)
    }
  }
}
