// How figures, replies and marks are written, on the page and in its downloads.
import ./rules/cut { Cut, SplitCounts }
import ./rules/estimate { Estimate, Verdict }
import ./rules/measure { Precision }
import ./rules/person { Person, in_people }
import ./rules/questionnaire { Answer, Question }
import ./rules/share { Share }

// What the page shows for an empty base. A download leaves its cell empty.
pub const dash = "–"

// Such as "58%". Only nobody is 0%, and only everybody is 100%.
pub fn whole_percent(share: Share?) -> Text {
  known = share else return dash
  match known.rounded(100) {
    0 if known.part > 0 => "<1%"
    100 if known.part < known.whole => ">99%"
    nearest => "{nearest}%"
  }
}

// Such as "57.5%".
pub fn decimal_percent(share: Share?, places: Int = 1) -> Text {
  "{exact_digits(share else return dash, places)}%"
}

// Such as "57.5".
pub fn csv_percent(share: Share?) -> Text { exact_digits(share else return "", 1) }

// Such as "±3.5".
pub fn plus_or_minus(margin: F64) -> Text { "±{float_digits(margin)}" }

// Such as "±3.5", or "fixed".
pub fn row_margin(precision: Precision) -> Text {
  describe(precision, dash, found => plus_or_minus(found.margin()))
}

// Such as "37.8–45.1%", or "fixed".
pub fn row_interval(precision: Precision) -> Text {
  describe(precision, dash, found => "{float_digits(found.low)}–{float_digits(found.high)}%")
}

// Such as "3.5", or "fixed".
pub fn csv_margin(precision: Precision) -> Text {
  describe(precision, "", found => float_digits(found.margin()))
}

fn describe(precision: Precision, if_empty: Str, write: fn(Estimate) -> Text) -> Text {
  match precision {
    :fixed => "fixed"
    :empty_base => if_empty
    :estimated(found) => write(found)
  }
}

// A share in percentage points, rounded from its exact fraction.
fn exact_digits(share: Share, places: Int) -> Text {
  require 1 <= places <= 2

  scale = 10.pow(places)
  nearest = share.rounded(100 * scale)
  "{nearest / scale}.{(nearest % scale).zero_pad(places)}"
}

// A margin or an end of an interval comes from a square root, so it has no exact fraction.
fn float_digits(amount: F64) -> Text { (amount * 100.0).to_fixed(1) }

pub fn people(count: Int) -> Text {
  if count == 1 { "1 person" } else { "{count.with_commas()} people" }
}

pub fn weight(units: Int) -> Text { in_people(units).to_fixed(4) }

pub const skipped = "Skipped"
pub const not_asked = "Not asked"

pub fn reply(person: Person, question: Question) -> Text {
  match person.outcome(question) {
    :answered => person.answers_to(question).map(answer => answer.label).join(", ")
    :skipped => skipped
    :not_asked => not_asked
  }
}

// Where a cut puts every respondent, or none if they're all on one side or the other.
pub fn sides(cut: Cut, count: SplitCounts) -> Text? {
  claim (result is none) == (count.not_asked + count.skipped == 0)

  if count.left_out() == 0 { return none }
  topics = cut.questions().map(question => "“{question.topic}”").join(" or ")
  "Of all {people(count.total())}, this group is {how_many(count.group)}"
    + " and everyone else is {how_many(count.others)}. Left out for not answering {topics}:"
    + " {count.not_asked.with_commas()} not asked and {count.skipped.with_commas()} skipped."
}

fn how_many(count: Int) -> Text {
  if count == 0 { "nobody" } else { count.with_commas() }
}

pub table arrow(verdict: Verdict) -> Str {
  :higher => "▲"
  :lower  => "▼"
  else    => ""
}

claim every verdict: Verdict {
  (arrow(verdict) == "▲") == (verdict == :higher)
    and (arrow(verdict) == "▼") == (verdict == :lower)
    and (arrow(verdict) != "") == verdict.is_marked
}

// The letter of this answer's column in a table.
pub fn letter(answer: Answer) -> Text {
  if answer.question.kind == :several_answers { return "" }
  position = answer.question.answers().find(answer) else panic("a question lists its answers")
  "{Char(u8(Int('A') + position))}"
}

pub fn letters(answers: [Answer]) -> Text { answers.map(letter).join("") }

expect [0, 4, 5, 125, 996, 1_000].map(part => whole_percent(Share { part, whole: 1_000 }))
  == ["0%", "<1%", "1%", "13%", ">99%", "100%"]

expect plus_or_minus(0.0349) == "±3.5"
expect letters(Question.region.answers()) == "ABCDE"
