const people = [
  Person { id: 1, ticks: [:under_30, :north, :horror, :comedy], weight: 25_000 },
  Person { id: 2, ticks: [:from_30, :coast, :comedy], weight: 12_000 },
  Person { id: 3, ticks: [:from_60, :north, :by_phone, :very_hard], weight: 4_000 },
  Person { id: 4, ticks: [:from_30, :north, :by_app, :very_hard], weight: 9_000 },
]

fn ids_in(answers: List<Answer>) -> List<Int> {
  Cut { answers }.split(people).group.map(person => person.id)
}

test "answers to one question widen a cut, and answers to two narrow it" {
  expect ids_in([]) == [1, 2, 3, 4]
  expect ids_in([:from_30]) == [2, 4]
  expect ids_in([:from_30, :under_30]) == [1, 2, 4]
  expect ids_in([:from_30, :north, :under_30]) == [1, 4]
  expect ids_in([:from_60, :coast]).is_empty()
}

test "someone who gave two of the picked answers is in the group once" {
  expect ids_in([:horror, :comedy]) == [1, 2]
}

test "a stray tick doesn't put someone in the group" { expect ids_in([:very_hard]) == [4] }

// The group, everyone else, those who weren't asked and those who skipped.
fn ids_by_side(answers: List<Answer>) -> List<List<Int>> {
  split = Cut { answers }.split(people)
  [split.group, split.others, split.not_asked, split.skipped].map(side => side.map(it => it.id))
}

test "everyone else is only those who answered, and a stray tick is no answer" {
  expect ids_by_side([]) == [[1, 2, 3, 4], [], [], []]
  expect ids_by_side([:horror]) == [[1], [2], [], [3, 4]]
  expect ids_by_side([:very_easy]) == [[], [4], [1, 2, 3], []]
}

test "a blank leaves someone out, even if another answer puts them outside the group" {
  expect ids_by_side([:coast, :comedy]) == [[2], [1], [], [3, 4]]
}

test "someone who wasn't asked one question and skipped another counts once, as not asked" {
  expect ids_by_side([:horror, :very_hard]) == [[], [], [1, 2, 3], [4]]
  expect ids_by_side([:very_hard, :horror]) == [[], [], [1, 2, 3], [4]]
}

test "taking a question out of a cut drops all of its answers, and no others" {
  cut = Cut { answers: [:from_30, :north, :under_30] }
  expect cut.without(:age).answers == [:north]
  expect cut.without(:region).answers == [:from_30, :under_30]
  expect cut.without(:films) == cut
}

test "a cut is described in the questionnaire's order, whatever order it was clicked in" {
  expect Cut {}.describe() == "Everyone"
  cut = Cut {}
    .toggled(:north)
    .toggled(:from_30)
    .toggled(:horror)
    .toggled(:under_30)
    .toggled(:horror)
  expect cut.describe() == "Age: 18–29 or 30–44, and Region: North"
}
