import ./samples { alike }

fn bases(found: Crosstab) -> List<Int> {
  found.columns.map(column => column.group.turnout.base.count)
}

test "Total keeps those who didn't answer the column question, and counts the ones in its base" {
  people = alike(1, [:good, :by_app, :very_easy])
    + alike(2, [:good, :by_app])
    + alike(4, [:good, :by_phone])
    + alike(8, [:good, :by_phone, :very_hard])
    + alike(16, [:by_app])
    + alike(32, [])
  found = crosstab(people, Cut {}, :rating, :app)
  expect found.total.turnout.base.count == 15
  expect bases(found) == [1, 0, 0, 0]
  expect found.unplaced == Unplaced { not_asked: 12, skipped: 2 }
}

test "a table is cut by neither its own question nor the column question" {
  people = alike(1, [:north, :good, :under_30])
    + alike(2, [:north, :poor, :from_60])
    + alike(4, [:coast, :good, :under_30])
  found = crosstab(people, Cut { answers: [:good, :north, :under_30] }, :rating, :age)
  expect found.cut.answers == [:north]
  expect bases(found) == [1, 0, 0, 2]
}

test "someone who gave several answers is in each of their columns, and in Total once" {
  found = crosstab(alike(3, [:good, :action, :drama]), Cut {}, :rating, :films)
  expect found.total.turnout.base.count == 3
  expect bases(found) == [3, 0, 3, 0, 0, 0]
}

fn on_results(people: [Person], cut: Cut, question: Question) -> (Turnout, List<Proportion>) {
  card = summarize(people, cut, question, :usual)
  (card.group, card.rows.map(row => row.group))
}

test "every column has the figures that Results gives for its people" (
  forms: List<(List<Answer>, u16)>,
  click: Answer?,
  combining: Question?,
  columns_by: Question,
) {
  people = forms.flat_map(((ticks, weight)) => alike(1, ticks, weight: Int(weight) + 1))
  clicked = Cut {
    answers: Answer.all.filter(answer => answer == click or answer.question == combining),
  }

  on_card = clicked.without(columns_by)
  for found in tabulate(people, clicked, columns_by) {
    expect (found.total.turnout, found.total.rows) == on_results(people, on_card, found.question)
    for column in found.columns {
      expect (column.group.turnout, column.group.rows)
        == on_results(people, on_card.toggled(column.answer), found.question)
    }
  }
}
