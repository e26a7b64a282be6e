import ./questionnaire { Answer }
import ./samples { alike }

fn shares(summary: Summary) -> List<F64?> {
  summary.rows.map(row => row.group.estimate(:usual)?.share)
}

test "people who skipped or were never asked stay out of the base" {
  people = alike(1, [:by_app, :very_easy], weight: 60_000)
    + alike(2, [:by_app, :very_hard])
    + alike(4, [:by_app])
    + alike(8, [:by_phone])
    + alike(16, [:by_phone, :very_hard])
  summary = summarize(people, Cut {}, :app, :usual)
  expect (summary.group.base.count, summary.group.skipped, summary.group.not_asked) == (3, 4, 24)
  expect shares(summary) == [0.75, 0.0, 0.0, 0.25]
  expect summary.rows.map(row => row.group.part.count) == [1, 0, 0, 2]
}

test "with several answers each, the base is people and not ticks" {
  people = alike(3, [:action, :comedy, :drama]) + alike(1, [:action]) + alike(5, [])
  expect shares(summarize(people, Cut {}, :films, :usual)) == [1.0, 0.75, 0.75, 0.0, 0.0, 0.0]
}

test "a question is cut by the other questions, and not by its own answers" {
  people = alike(1, [:north, :good]) + alike(3, [:north, :poor]) + alike(9, [:coast, :good])
  summary = summarize(people, Cut { answers: [:north, :good] }, :rating, :usual)
  expect shares(summary) == [0.0, 0.25, 0.0, 0.75]
  expect summary.others.base.count == 9
}

test "each side has its own skipped and not-asked counts, for the cut that's reported" {
  people = alike(1, [:north, :by_app, :very_easy])
    + alike(2, [:north, :by_app])
    + alike(4, [:north, :by_phone])
    + alike(8, [:coast, :by_app, :very_hard])
    + alike(16, [:coast, :by_app])
    + alike(32, [:coast])
    + alike(64, [])
  summary = summarize(people, Cut { answers: [:very_easy, :north] }, :app, :usual)
  expect summary.cut.answers == [:north]
  expect [summary.group, summary.others].map(it => (it.base.count, it.skipped, it.not_asked))
    == [(1, 2, 4), (8, 16, 32)]
}

test "a group is compared with everyone else, and not with a total that includes it" {
  // The group's 50% is close to the total's 48%, and far from the others' 20%.
  people = alike(300, [:north, :good])
    + alike(300, [:north, :poor])
    + alike(8, [:coast, :good])
    + alike(32, [:coast, :poor])
  summary = summarize(people, Cut { answers: [:north] }, :rating, :usual)
  expect summary.rows.map(row => row.verdict) == [:unclear, :higher, :unclear, :lower]
}

test "a large group gets no mark on a question that few of them were asked" {
  people = alike(500, [:north, :by_phone])
    + alike(29, [:north, :by_app, :very_hard])
    + alike(500, [:coast, :by_app, :very_easy])
  summary = summarize(people, Cut { answers: [:north] }, :app, :usual)
  expect summary.rows.all(row => row.verdict == :too_few)
}

test "an empty base has no shares, rather than shares of zero" {
  expect shares(summarize(alike(5, [:by_phone]), Cut {}, :app, :usual)).all(share => share is none)
}

test "people who didn't answer a question in a card's cut change none of its figures" (
  ticks: List<Answer>,
  weight: u16,
) {
  people = alike(40, [:would_not_buy, :too_dear, :under_25k, :good])
    + alike(40, [:would_not_buy, :streaming, :from_80k, :poor])
  blank = each(Question.pass, Question.doubts, Question.income)
  form = ticks.filter(answer => answer.question != blank) + [:good]
  cut = Cut { answers: [:too_dear, :under_25k] }
  alone = summarize(people, cut, :rating, :usual)
  joined = summarize(people + alike(50, form, weight: Int(weight) + 1), cut, :rating, :usual)
  expect alone.rows.map(row => row.verdict) == [:unclear, :higher, :unclear, :lower]
  expect (joined.group, joined.others, joined.rows) == (alone.group, alone.others, alone.rows)
}

fn last_row(people: [Person], question: Question, answers: List<Answer>) -> Row {
  summarize(people, Cut { answers }, question, :usual).rows.last() else panic("there are rows")
}

test "a combined row has the base of the rows above it, and leaves out a stray tick as they do" {
  people = alike(1, [:by_app, :very_easy], weight: 40_000)
    + alike(2, [:by_app, :fairly_easy])
    + alike(2, [:by_app, :very_hard])
    + alike(8, [:by_app])
    + alike(16, [:by_phone, :very_easy])
  found = last_row(people, :app, [:very_easy, :fairly_easy]).group
  expect (found.part.count, found.base.count, found.share()?.to_float()) == (3, 5, 0.75)
}

test "someone who gave two of the clicked answers is in the combined row once" {
  people = alike(2, [:action, :comedy]) + alike(1, [:action]) + alike(1, [:drama])
  found = last_row(people, :films, [:action, :comedy]).group
  expect (found.part.count, found.share()?.to_float()) == (3, 0.75)
}

test "a combined row has its own test, whatever the marks above it" {
  people = alike(80, [:north, :good])
    + alike(20, [:north, :poor])
    + alike(80, [:coast, :excellent])
    + alike(20, [:coast, :poor])
  summary = summarize(people, Cut { answers: [:north, :excellent, :good] }, :rating, :usual)
  expect summary.rows.map(row => row.verdict) == [:lower, :higher, :unclear, :unclear, :unclear]
}
