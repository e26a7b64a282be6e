// One respondent, and what their form says about each question.
import ./questionnaire { Answer, Question, gate }

// Weights are whole ten-thousandths of a person, so that their sums are exact.
pub const unit_weight = 10_000

pub type Weight = Int where it >= 1

pub data Person { key id: Int, ticks: List<Answer>, weight: Weight = unit_weight }

pub type Outcome = answered | skipped | not_asked

pub fn Person.was_asked(self, question: Question) -> Bool {
  needed = gate(question) else return true
  @ticks.has(needed)
}

pub fn Person.outcome(self, question: Question) -> Outcome {
  claim (result == :not_asked) == (gate(question) is some(needed) and not @ticks.has(needed))
  claim (result == :answered)
    == any answer in @ticks { answer.question == question and @chose(answer) }

  if not @was_asked(question) { return :not_asked }
  if @ticks.any(answer => answer.question == question) { :answered } else { :skipped }
}

// A stray tick under a question that the person wasn't asked doesn't count as an answer.
pub fn Person.chose(self, answer: Answer) -> Bool {
  // The follow-ups are spelled out again, so that a slip in `gate` can't change this claim too.
  claim result
    == (@ticks.has(answer) and match answer.question {
      :doubts => @ticks.has(:would_not_buy)
      :app => @ticks.has(:by_app)
      else => true
    })

  @ticks.has(answer) and @was_asked(answer.question)
}

pub fn Person.answers_to(self, question: Question) -> List<Answer> {
  question.answers().filter(answer => @chose(answer))
}

// How many respondents a weight, or a sum of weights, counts for.
pub fn in_people(weight: Int) -> F64 { F64(weight) / F64(unit_weight) }
