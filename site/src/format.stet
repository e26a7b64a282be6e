// How figures are written on the page.
import ./rules/estimate { Estimate, Verdict }
import ./rules/person { Person, in_people }
import ./rules/questionnaire { Question }

// Only nobody is 0%, and only everybody is 100%.
pub fn percent(share: F64) -> Text {
  if 0.0 < share < 0.005 { return "<1%" }
  if 0.995 <= share < 1.0 { return ">99%" }
  "{(share * 100.0).round().to_fixed(0)}%"
}

pub fn fine_percent(share: F64?) -> Text {
  known = share else return "–"
  "{(known * 100.0).to_fixed(1)}%"
}

pub fn range(found: Estimate?) -> Text {
  known = found else return "–"
  "{(known.low * 100.0).to_fixed(1)}–{fine_percent(known.high)}"
}

pub fn margin(share: F64) -> Text { "±{(share * 100.0).to_fixed(1)}" }

pub fn people(count: Int) -> Text {
  if count == 1 { "1 person" } else { "{count.with_commas()} people" }
}

pub fn weight(units: Int) -> Text { in_people(units).to_fixed(4) }

pub const skipped = "Skipped"
pub const not_asked = "Not asked"

pub fn reply(person: Person, question: Question) -> Text {
  match person.outcome(question) {
    :answered => person.answers_to(question).map(answer => answer.label).join(", ")
    :skipped => skipped
    :not_asked => not_asked
  }
}

pub table arrow(verdict: Verdict) -> Str {
  :higher => "▲"
  :lower  => "▼"
  else    => ""
}

claim every verdict: Verdict {
  (arrow(verdict) == "▲") == (verdict == :higher)
    and (arrow(verdict) == "▼") == (verdict == :lower)
    and (arrow(verdict) != "") == verdict.is_marked
}

expect [0.0, 0.004, 0.005, 0.125, 0.996, 1.0].map(percent)
  == ["0%", "<1%", "1%", "13%", ">99%", "100%"]

expect margin(0.0349) == "±3.5"
