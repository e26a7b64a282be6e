// How figures are written on the page.
import ./rules/cut { Cut, Headcount }
import ./rules/estimate { Estimate, Proportion, Verdict }
import ./rules/person { Person, in_people }
import ./rules/questionnaire { Answer, Question }
import ./rules/share { Share }

// Only nobody is 0%, and only everybody is 100%.
pub fn percent(share: Share) -> Text {
  match share.rounded(100) {
    0 if share.part > 0 => "<1%"
    100 if share.part < share.whole => ">99%"
    nearest => "{nearest}%"
  }
}

pub fn fine_percent(share: Share?) -> Text {
  known = share else return "–"
  "{points(known)}%"
}

pub fn points(share: Share, places: Int = 1) -> Text {
  require 1 <= places <= 2

  scale = 10.pow(places)
  nearest = share.rounded(100 * scale)
  "{nearest / scale}.{(nearest % scale).zero_pad(places)}"
}

// A margin or an end of an interval comes from a square root, so it has no exact fraction.
pub fn margin_points(amount: F64) -> Text { (amount * 100.0).to_fixed(1) }

pub fn range(found: Estimate?) -> Text {
  known = found else return "–"
  "{margin_points(known.low)}–{margin_points(known.high)}%"
}

pub fn margin(amount: F64) -> Text { "±{margin_points(amount)}" }

pub fn share_of(found: Proportion) -> Text { found.share().map(percent) else "–" }

pub fn margin_of(found: Estimate?, is_fixed: Bool) -> Text {
  if is_fixed { return "fixed" }
  found.map(it => margin(it.margin())) else "–"
}

pub fn people(count: Int) -> Text {
  if count == 1 { "1 person" } else { "{count.with_commas()} people" }
}

pub fn weight(units: Int) -> Text { in_people(units).to_fixed(4) }

pub const skipped = "Skipped"
pub const not_asked = "Not asked"

pub fn reply(person: Person, question: Question) -> Text {
  match person.outcome(question) {
    :answered => person.answers_to(question).map(answer => answer.label).join(", ")
    :skipped => skipped
    :not_asked => not_asked
  }
}

// Where a cut puts every respondent, or none if they're all on one side or the other.
pub fn sides(cut: Cut, count: Headcount) -> Text? {
  claim (result is none) == (count.not_asked + count.skipped == 0)

  if count.left_out() == 0 { return none }
  topics = cut.questions().map(question => "“{question.topic}”").join(" or ")
  "Of all {people(count.total())}, this group is {how_many(count.group)}"
    + " and everyone else is {how_many(count.others)}. Left out for not answering {topics}:"
    + " {count.not_asked.with_commas()} not asked and {count.skipped.with_commas()} skipped."
}

fn how_many(count: Int) -> Text {
  if count == 0 { "nobody" } else { count.with_commas() }
}

pub table arrow(verdict: Verdict) -> Str {
  :higher => "▲"
  :lower  => "▼"
  else    => ""
}

claim every verdict: Verdict {
  (arrow(verdict) == "▲") == (verdict == :higher)
    and (arrow(verdict) == "▼") == (verdict == :lower)
    and (arrow(verdict) != "") == verdict.is_marked
}

// The letter of this answer's column in a table.
pub fn letter(answer: Answer) -> Text {
  if answer.question.kind == :several_answers { return "" }
  position = answer.question.answers().find(answer) else panic("a question lists its answers")
  "{Char(u8(Int('A') + position))}"
}

pub fn letters(answers: [Answer]) -> Text { answers.map(letter).join("") }

expect [0, 4, 5, 125, 996, 1_000].map(part => percent(Share { part, whole: 1_000 }))
  == ["0%", "<1%", "1%", "13%", ">99%", "100%"]

expect margin(0.0349) == "±3.5"
expect letters(Question.region.answers()) == "ABCDE"
