// A row's figures, as a card, Figures, a table and the download all show them.
import ./estimate { Confidence, Estimate, Proportion }
import ./questionnaire { Question }
import ./share { Share }
import ./summary { Turnout }
import ./targets { Targets, weighting_questions }

// A `fixed` share was set by raking and not estimated, so it has no margin.
pub type Precision = fixed | empty_base | estimated(Estimate)

// `count` is unweighted, and `share` is none if the base is empty.
pub data Measure { count: Int, share: Share?, precision: Precision }

// What a figure depends on besides its own people. `targets` is none if the weights are off.
pub data Yardstick { sample_size: Int, targets: Targets?, confidence: Confidence }

// Measures one row of what a group said to a question.
pub fn Yardstick.measure(self, row: Proportion, question: Question, turnout: Turnout) -> Measure {
  claim result.count == row.part.count and identical(result.share, row.share())

  // Raking sets only the whole sample's ages and regions.
  is_fixed =
    @targets is not none and weighting_questions.has(question) and turnout.people() == @sample_size
  precision: Precision = if is_fixed {
    :fixed
  } else if row.estimate(@confidence) is some(found) {
    :estimated(found)
  } else {
    :empty_base
  }

  Measure { count: row.part.count, share: row.share(), precision }
}
