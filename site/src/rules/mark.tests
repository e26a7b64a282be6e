import ./crosstab { tabulate }
import ./cut { Cut }
import ./person { Person }
import ./questionnaire { Question }
import ./samples { alike }

// People with these ticks, some who would buy a pass and some who wouldn't.
fn voters(ticks: List<Answer>, yes: Size, no: Size) -> List<Person> {
  alike(yes, ticks + [:would_buy]) + alike(no, ticks + [:would_not_buy])
}

fn marks_on_yes(people: [Person], columns_by: Question, clicked: Cut = Cut {}) -> List<Mark> {
  found = tabulate(people, clicked, columns_by).first_where(it => it.question == :pass)
    else panic("every other question has a table")
  marks = found.columns.map(column => mark_cell(found, column, 0, :usual))
  expect found.columns.map(it => is_tested(found, it)) == marks.map(it => it != :not_tested)
  marks
}

test "a cell lists the columns that it's clearly above, in order, but none of fewer than 30" {
  people = voters([:capital], 50, 50)
    + voters([:north], 90, 10)
    + voters([:coast], 0, 30)
    + voters([:valleys], 0, 29)
    + voters([:islands], 29, 0)
  expect marks_on_yes(people, :region)
    == [:letters([:coast]), :letters([:capital, :coast]), :unclear, :not_tested, :not_tested]
}

test "a large column isn't tested against itself, or against small ones put together" {
  people = voters([:capital], 500, 0) + voters([:north], 0, 29) + voters([:coast], 0, 29)
  expect marks_on_yes(people, :region).all(mark => mark == :not_tested)
}

test "columns that share people are tested against the rest of the cut who answered" {
  // Counting those who skipped Films, or those outside the cut, would turn Action's mark round.
  people = voters([:north, :action, :comedy], 20, 20)
    + voters([:north, :drama, :comedy], 0, 40)
    + voters([:north], 500, 0)
    + voters([:coast, :drama], 500, 0)
  marks = marks_on_yes(people, :films, clicked: Cut { answers: [:north] })
  expect marks[..3] == [:up_arrow, :not_tested, :down_arrow]
  expect marks.all(mark => mark is not :letters(_))
}

test "a table of nobody has no tests" {
  expect marks_on_yes([], each(Question.age, Question.films)).all(mark => mark == :not_tested)
}
