test "a follow-up is answered, skipped or never asked" {
  expect Person { id: 1, ticks: [:by_app, :very_easy] }.outcome(:app) == :answered
  expect Person { id: 2, ticks: [:by_app] }.outcome(:app) == :skipped
  expect Person { id: 3, ticks: [:by_phone] }.outcome(:app) == :not_asked
}

test "skipping a question means that its follow-up is never asked" {
  person = Person { id: 1, ticks: [] }
  expect person.outcome(:pass) == :skipped
  expect person.outcome(:doubts) == :not_asked
}

test "a tick under a question that was never asked is ignored" {
  person = Person { id: 1, ticks: [:would_buy, :too_dear] }
  expect person.outcome(:doubts) == :not_asked
  expect not person.chose(:too_dear)
  expect person.answers_to(:doubts).is_empty()
}

test "answers are listed once each, in the questionnaire's order" {
  person = Person { id: 1, ticks: [:horror, :popcorn, :action, :horror] }
  expect person.answers_to(:films) == [:action, :horror]
}
