// No claim says what the page passes to the rules. So these tests take the weights from a download
// of the whole sample, and work out from the ticks alone what each cut ought to show.
import csv
import test_tabs { BrowserTab, css, open_tab }
import ./reading { pick }
import ./rules/person { Person }

with test_tabs

const weightings: List<Text> = ["weights=on", "targets=5.10.15.70.10.10.10.30.40", "weights=off"]

// They cover an age, a region, several answers to one question, three questions, and a follow-up.
const cuts: List<List<Answer>> = [
  [:from_60],
  [:islands],
  [:horror, :comedy],
  [:under_30, :north, :from_45, :popcorn],
  [:too_dear],
]

fn is_picked(form: Person, answers: [Answer]) -> Bool {
  ticked = answers.filter(answer => form.ticks.has(answer))
  Set.of(ticked.map(answer => answer.question)) == Set.of(answers.map(answer => answer.question))
}

// Each person's number and weight, from a download of the people in the cut.
fn download_weights(tab: BrowserTab) -> List<(Text, Text)> {
  tab.click(css("button", showing: "Download"))
  file = tab.downloads().last() else panic("there's a download")
  csv.rows(file.text(), ',')[1..].map(row => (row[0], row[1]))
}

test "everyone keeps their weight in each cut, whether it's clicked or loaded from a link" {
  set_time_limit(120s)
  forms = invention.survey()
  tab = open_tab("/?section=respondents&{each(weightings)}")
  whole = download_weights(tab)
  expect whole.map(row => row.0) == forms.map(form => "{form.id}")
  for answers in cuts {
    kept = forms.filter(form => is_picked(form, answers)).map(form => whole[form.id - 1])
    tab.click("Results")
    for answer in answers { pick(tab, answer) }

    tab.click("Respondents")
    expect download_weights(tab) == kept
    expect tab.texts(css(".weight"))[..10] == kept[..10].map(row => row.1)
    tab.reload()
    expect download_weights(tab) == kept
    tab.click("Show everyone")
    expect download_weights(tab) == whole
  }
}

test "raking again during a cut gives the weights that it would without one" {
  set_time_limit(120s)
  whole = download_weights(open_tab("/?section=respondents&targets=18.30.23.29.34.24.20.16.6"))
  tab = open_tab("/?section=weighting&cut=comedy")
  tab.type("18–29", "18")
  tab.type("60+", "29")
  tab.click("Rake again")
  tab.click("Respondents")
  fans = invention.survey().filter(form => form.ticks.has(:comedy))
  expect download_weights(tab) == fans.map(form => whole[form.id - 1])
}
