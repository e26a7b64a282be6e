// No claim says what the page passes to the rules. So these tests take the weights from a download
// of the whole sample, and work out from the ticks alone what each cut ought to show.
import test_tabs { BrowserTab, css, open_tab }
import ./by_hand { percent_by_hand }
import ./reading { csv_rows, download, on_card, pick }
import ./rules/person { Person }

with test_tabs

const weightings: List<Text> = ["weights=on", "targets=5.10.15.70.10.10.10.30.40", "weights=off"]

// They cover an age, a region, nearly everyone, several answers to one question, three questions,
// and a follow-up.
const cuts: List<List<Answer>> = [
  [:from_60],
  [:islands],
  [:capital, :north, :coast, :valleys],
  [:horror, :comedy],
  [:under_30, :north, :from_45, :popcorn],
  [:too_dear],
]

fn is_picked(form: Person, answers: [Answer]) -> Bool {
  ticked = answers.filter(answer => form.ticks.has(answer))
  Set.of(ticked.map(answer => answer.question)) == Set.of(answers.map(answer => answer.question))
}

// Each person's number and weight, from a download of the people in the cut.
fn saved_weights(tab: BrowserTab) -> List<(Text, Text)> {
  csv_rows(download(tab, css("button", showing: "Download")))[1..].map(row => (row[0], row[1]))
}

test "everyone keeps their weight in each cut, whether it's clicked or loaded from a link" {
  set_time_limit(120s)
  forms = invention.survey()
  tab = open_tab("/?section=respondents&{each(weightings)}")
  whole = saved_weights(tab)
  expect whole.map(row => row.0) == forms.map(form => "{form.id}")
  answers = each(cuts)
  kept = forms.filter(form => is_picked(form, answers)).map(form => whole[form.id - 1])
  tab.click("Results")
  for answer in answers { pick(tab, answer) }

  tab.click("Respondents")
  expect saved_weights(tab) == kept
  expect tab.texts(css(".weight"))[..10] == kept[..10].map(row => row.1)
  tab.reload()
  expect saved_weights(tab) == kept
  tab.click("Show everyone")
  expect saved_weights(tab) == whole
}

test "raking again during a cut gives the weights that it would without one" {
  set_time_limit(120s)
  whole = saved_weights(open_tab("/?section=respondents&targets=18.30.23.29.34.24.20.16.6"))
  tab = open_tab("/?section=weighting&cut=comedy")
  tab.type("18–29", "18")
  tab.type("60+", "29")
  tab.click("Rake again")
  tab.click("Respondents")
  fans = invention.survey().filter(form => form.ticks.has(:comedy))
  expect saved_weights(tab) == fans.map(form => whole[form.id - 1])
}

fn weighted_forms(weighting: Str) -> List<Person> {
  whole = saved_weights(open_tab("/?section=respondents&{weighting}"))
  invention.survey().map(form => {
    weight = whole[form.id - 1].1.replace(".", "").to_int() else panic("a weight is a number")
    Person { ..form, weight }
  })
}

fn ticking(forms: [Person], answer: Answer) -> List<Person> {
  forms.filter(form => form.ticks.has(answer))
}

fn ticking_any(forms: [Person], answers: [Answer]) -> List<Person> {
  forms.filter(form => form.ticks.any(tick => answers.has(tick)))
}

// The answers that each of a card's rows counts.
fn rows_on(question: Question, clicked: [Answer]) -> List<List<Answer>> {
  var rows = List<List<Answer>>()
  for answer in Answer.all.filter(it => it.question == question) { rows.push([answer]) }

  own = clicked.filter(answer => answer.question == question)
  if own.size >= 2 { rows.push(own) }
  rows
}

fn answering(forms: [Person], question: Question) -> List<Person> {
  forms.filter(form => form.ticks.any(tick => tick.question == question))
}

fn everyone_else(forms: [Person], answers: [Answer]) -> List<Person> {
  var others = forms.filter(form => not is_picked(form, answers))
  for answer in answers { others = answering(others, answer.question) }

  others
}

fn share_of(base: [Person], answers: [Answer]) -> F64 {
  F64(ticking_any(base, answers).sum(form => form.weight)) / F64(base.sum(form => form.weight))
}

fn percent_of(base: [Person], answers: [Answer]) -> Text {
  percent_by_hand(ticking_any(base, answers).sum(it => it.weight), base.sum(it => it.weight))
}

fn effective(base: [Person]) -> Int {
  if base.is_empty() { return 0 }
  base.sum(form => form.weight).pow(2) / base.sum(form => form.weight * form.weight)
}

fn base_lines(forms: [Person], question: Question) -> List<Text> {
  base = answering(forms, question)
  asked = match question {
    :doubts => ticking(forms, :would_not_buy).size
    :app => ticking(forms, :by_app).size
    else => forms.size
  }

  [
    "Base: {base.size.with_commas()} answered (effective {effective(base).with_commas()})",
    "{asked - base.size} skipped",
    "{forms.size - asked} not asked",
  ].filter(line => not line.starts_with("0 "))
}

fn others_lines(base: [Person]) -> List<Text> {
  match base.size {
    0 => []
    1 => ["Compared with 1 other who answered."]
    else => ["Compared with {base.size.with_commas()} others who answered."]
  }
}

fn warnings(ours: [Person], theirs: [Person]) -> List<Text> {
  if effective(ours) < 30 { return ["Effective sample under 30, so nothing is marked."] }
  if theirs.is_empty() or effective(theirs) >= 30 { return [] }
  ["Their effective sample is under 30, so nothing is marked."]
}

test "every card shows its cut's counts and bases, and shares from the whole sample's weights" {
  set_time_limit(120s)
  weighting = each(weightings)
  forms = weighted_forms(weighting)
  var marks_seen = 0
  for answers in cuts {
    tab = open_tab("/?{weighting}&cut={answers.map(answer => answer.name).join(".")}")
    for question in Question.all {
      rest = answers.filter(answer => answer.question != question)
      inside = forms.filter(form => is_picked(form, rest))
      ours = answering(inside, question)
      theirs = answering(everyone_else(forms, rest), question)
      listed = rows_on(question, answers)
      expect on_card(tab, question, ".base li") == base_lines(inside, question)
      expect on_card(tab, question, ".compared") == others_lines(theirs)
      expect on_card(tab, question, ".warning") == warnings(ours, theirs)
      expect on_card(tab, question, ".count")
        == listed.map(it => ticking_any(ours, it).size.with_commas())
      expect on_card(tab, question, ".share") == listed.map(it => percent_of(ours, it))
      for index, mark in on_card(tab, question, ".mark") {
        if mark.is_empty() { continue }
        (share, against) = (share_of(ours, listed[index]), share_of(theirs, listed[index]))
        expect effective(ours) >= 30 and effective(theirs) >= 30
        arrow = if share > against { "▲" } else { "▼" }
        expect mark == "{arrow} vs {percent_of(theirs, listed[index])}"
        marks_seen += 1
      }
    }

    tab.close()
  }

  expect marks_seen > 0
}
