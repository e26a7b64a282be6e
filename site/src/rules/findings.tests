import ./person { Person }
import ./questionnaire { Question }
import ./samples { alike }
import ./summary { summarize }

fn summarize_all(people: [Person], cut: Cut) -> List<Summary> {
  Question.all.map(question => summarize(people, cut, question, :usual))
}

fn figures(findings: [Finding]) -> List<(Answer, F64, F64)> {
  findings.map(found => (found.answer, found.share.to_float(), found.against.to_float()))
}

fn differences_for(answers: List<Answer>, people: [Person]) -> List<(Answer, F64, F64)> {
  cut = Cut { answers }
  figures(differences(summarize_all(people, cut), cut))
}

test "each question gives its widest marked gap, up or down, and the widest comes first" {
  people = alike(60, [:north, :would_buy, :excellent])
    + alike(40, [:north, :might_buy, :good])
    + alike(20, [:coast, :would_buy, :poor])
    + alike(60, [:coast, :might_buy, :poor])
    + alike(20, [:coast, :would_not_buy, :poor])
  expect differences_for([:north], people) == [(:poor, 0.0, 1.0), (:would_buy, 0.6, 0.2)]
}

test "even the widest gap isn't listed once one person outweighs the rest of either side" {
  people = alike(99, [:north, :good]) + alike(99, [:coast, :poor])
  expect differences_for([:north], people) == [(:good, 1.0, 0.0)]
  heavy = Person { ..people[each(0, 99)], weight: 300_000 }
  expect differences_for([:north], people + [heavy]).is_empty()
}

test "a small group doesn't borrow the marks of a card that shows a wider one" {
  people = alike(5, [:north, :poor]) + alike(95, [:north, :good]) + alike(100, [:coast, :poor])
  card = summarize(people, Cut { answers: [:north, :poor] }, :rating, :usual)
  expect card.rows.any(row => row.verdict.is_marked)
  expect differences_for([:north, :poor], people).is_empty()
}

test "a shift sets the weighted share against the raw one, and leaves out age and region" {
  people =
    alike(1, [:under_30, :north, :good], weight: 90_000) + alike(3, [:from_60, :coast, :poor])
  expect figures(shifts(summarize_all(people, Cut {}))) == [(:good, 0.75, 0.25)]
}

test "a combined row isn't listed, though weighting moves it further than any answer" {
  people = alike(1, [:excellent], weight: 30_000)
    + alike(1, [:good], weight: 30_000)
    + alike(1, [:fair])
    + alike(1, [:poor])
  cut = Cut { answers: [:excellent, :good] }
  expect shifts([summarize(people, cut, :rating, :usual)]).map(found => found.gap()) == [0.125]
}
