import test_tabs { BrowserTab, open_tab }
import ./reading { on_card }

fn download(tab: BrowserTab, button: Str) -> List<List<Text>> {
  tab.click(button)
  csv.rows(tab.downloads()[0].text(), ',')
}

fn total_weight(rows: [List<Text>]) -> F64 {
  rows.sum(row => row[1].to_float() else panic("a weight is a number"))
}

test "every card's shares and counts can be worked out again from the download" with test_tabs {
  tab = open_tab("/?section=respondents&cut=horror")
  rows = download(tab, "Download 178 people")
  expect rows.size == 1 + 178
  tab.click("Results")
  for question in Question.all.filter(it => it != :films) {
    at = rows[0].find(question.topic) else panic("each question has a column")
    base = rows[1..].filter(row => row[at] != "Skipped" and row[at] != "Not asked")
    parts = question.answers().map(answer => {
      base.filter(row => row[at].split_text(", ").any(label => label == answer.label))
    })

    expect on_card(tab, question, ".count") == parts.map(part => "{part.size}")
    expect on_card(tab, question, ".share")
      == parts.map(part => format.percent(total_weight(part) / total_weight(base)))
  }
}
