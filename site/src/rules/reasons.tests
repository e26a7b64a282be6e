import ./questionnaire { Answer }
import ./samples { alike }
import ./summary { summarize }

// The reason on the card for "Using the app", which is asked only of those who booked in it.
fn reason_for(answers: List<Answer>, people: [Person]) -> CardReason? {
  card_reason(summarize(people, Cut { answers }, :app, :usual), people)
}

fn raters(count: Size, region: Answer) -> List<Person> {
  alike(count, [region, :by_app, :very_easy])
}

test "an empty base in the group wins, though everyone else's is empty too" {
  expect reason_for([:north], alike(1, [:coast])) == :nobody
  expect reason_for([:north], alike(1, [:north])) == :none_asked
  expect reason_for([:north], alike(1, [:north]) + alike(1, [:north, :by_app])) == :all_skipped
}

test "having no others to compare wins over being too small" {
  group = raters(each(29, 30), :north)
  expect reason_for([:north], group + alike(1, [:coast])) == :no_others_asked
  expect reason_for([:north], group + alike(1, [:by_app, :very_easy])) == :no_others
  expect reason_for([:north], group + alike(1, [:coast, :by_app])) == :no_others_answered
}

test "the whole sample is told from a group, whether or not anything was clicked" {
  answers: List<Answer> = if each(true, false) { [:north] } else { [] }
  expect reason_for(answers, raters(29, :north)) == :small_whole_sample
  expect reason_for(answers, raters(30, :north)) == :whole_sample
}

test "a small group is blamed before small others, and 30 on each side needs no reason" {
  expect reason_for([:north], raters(29, :north) + raters(29, :coast)) == :small_group
  expect reason_for([:north], raters(30, :north) + raters(29, :coast)) == :small_others
  expect reason_for([:north], raters(30, :north) + raters(30, :coast)) is none
}
