import ./cut { Cut }
import ./samples { alike }
import ./summary { summarize }
import ./targets { customer_records }

const sample = alike(3, [:under_30, :north, :would_buy]) + alike(1, [:from_60, :coast])

// The first row of a question's card.
fn first_row(question: Question, cut: Cut, targets: Targets?) -> Measure {
  card = summarize(sample, cut, question, :usual)
  yardstick = Yardstick { sample_size: sample.size, targets, confidence: :usual }
  yardstick.measure(card.rows[0].group, question, card.group)
}

test "a share is fixed only for the whole sample's ages and regions, with the weights on" {
  question = each(Question.age, Question.region)
  expect first_row(question, Cut {}, customer_records).precision == :fixed
  expect first_row(question, Cut {}, none).precision is :estimated(_)
  expect first_row(question, Cut { answers: [:would_buy] }, customer_records).precision
    is :estimated(_)
  expect first_row(:pass, Cut {}, customer_records).precision is :estimated(_)
}

test "an empty base has a count, but no share and no margin" {
  expect first_row(:app, Cut {}, customer_records)
    == Measure { count: 0, share: none, precision: :empty_base }
}
