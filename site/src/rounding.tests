// Shares are rounded alike wherever the page shows or saves them.
import test_tabs { css, open_tab }
import ./by_hand { percent_by_hand, points_by_hand }
import ./reading { csv_lines, csv_rows, download, in_cell, on_card, on_row }
import ./rules/questionnaire { Answer, Question }

with test_tabs

test "a card and a table round an exact half up" {
  tab = open_tab("/?weights=off&cut=from_30.valleys")
  shares = [Answer.comedy, :drama, :family, :documentary].map(answer => on_row(tab, answer).share)
  expect shares == ["58%", "48%", "43%", "13%"]
  tab.click("Tables")
  expect in_cell(tab, :comedy, 2).share == "58%"
  tab.visit("/?weights=off&cut=from_60.excellent")
  expect on_card(tab, :doubts, ".base strong") == ["Base: 160 answered"]
  expect (on_row(tab, :too_few_visits).share, on_row(tab, :too_few_visits).count) == ("58%", "92")
}

test "Figures rounds an exact half up" {
  (answers, topic, label, count, share) = each(
    ("from_60.excellent", "Why no pass", "Wouldn't use it enough", "92", "57.5%"),
    ("from_60.excellent", "Why no pass", "Dislike subscriptions", "102", "63.8%"),
    ("rarely", "Films", "Comedy", "123", "51.3%"),
    ("rarely", "Films", "Action", "93", "38.8%"),
  )
  tab = open_tab("/?weights=off&cut={answers}")
  tab.click("Figures for {topic}")
  cells = tab.texts(css("dialog tbody tr > *"))
  at = cells.find(label) else panic("each answer has a row")
  expect cells[at..at + 3] == [label, count, share]
}

test "the tables' download rounds an exact half up" {
  tab = open_tab("/?section=tables&columns=wish&weights=off&cut=monthly")
  lines = csv_lines(download(tab, "Download tables"))
  expect lines.first_where(it => it.contains("Sweets,One change,Better"))
    == "Snacks,Sweets,One change,Better seats,B,28.8,10.7,23,80,80,3,0,,Visits: Most months,Raw,95"
}

fn number(text: Str) -> Int { text.replace(",", "").to_int() else panic("it's a count") }

// Raw shares can be checked from the counts beside them, and these cuts have many exact halves.
const cuts_with_halves: List<Text> = ["rarely", "monthly", "from_30.valleys", "from_60.excellent"]

test "every raw share on a card and under Figures follows from its counts" {
  set_time_limit(120s)
  tab = open_tab("/?weights=off&cut={each(cuts_with_halves)}")
  for question in Question.all {
    base = number(on_card(tab, question, ".base strong")[0].words().list()[1])
    counts = on_card(tab, question, ".count").map(number)
    expect on_card(tab, question, ".share") == counts.map(count => percent_by_hand(count, base))
    if base == 0 { continue }
    tab.click("Figures for {question.topic}")
    expect tab.texts(css("dialog tbody tr > :nth-child(3)"))
      == counts.map(count => "{points_by_hand(count, base, 1)}%")
    tab.press("escape")
  }
}

test "every raw share in Tables and its download follows from its counts" {
  set_time_limit(120s)
  tab = open_tab("/?section=tables&columns=wish&weights=off&cut={each(cuts_with_halves)}")
  lines = csv_rows(download(tab, "Download tables"))
  shown = tab.texts(css("td .share"))
  expect shown.size == lines.size - 1
  for index, line in lines[1..] {
    (count, base) = (number(line[7]), number(line[8]))
    expect shown[index] == percent_by_hand(count, base)
    if base > 0 { expect line[5] == points_by_hand(count, base, 1) }
  }
}
