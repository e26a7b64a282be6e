fn labels(question: Question, answers: List<Answer>) -> List<Text> {
  choices_for(question, Cut { answers }).map(choice => choice.label())
}

test "a combined row takes two different answers to its own question" {
  expect labels(:pass, []) == ["Yes", "Maybe", "No"]
  expect labels(:pass, [:would_buy, :north, :coast]) == ["Yes", "Maybe", "No"]
  expect labels(:pass, [:would_buy, :would_buy]) == ["Yes", "Maybe", "No"]
}

test "it comes last, and has its answers in the question's order" {
  expect labels(:pass, [:would_not_buy, :north, :would_buy]) == ["Yes", "Maybe", "No", "Yes or No"]
}

test "a combined row is named after its question, and can overlap if that takes several answers" {
  clicked = Cut { answers: [:would_buy, :might_buy, :action, :comedy] }
  expect choices_for(:pass, clicked).map(choice => choice.name())
    == ["would_buy", "might_buy", "would_not_buy", "pass-combined"]
  overlapping = Question.all.flat_map(it => choices_for(it, clicked)).filter(it => it.can_overlap())
  expect overlapping.map(choice => choice.name()) == ["films-combined"]
}
