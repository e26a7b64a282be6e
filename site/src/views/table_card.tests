import test_tabs { BoundingBox, BrowserTab, css, open_tab }
import ../reading { ShownCell, across, in_cell, on_table }

with test_tabs

// The mark in each of an answer's cells, starting with Total's.
fn marks(tab: BrowserTab, answer: Answer) -> List<Text> {
  List.filled_by(across(tab, answer, "td").size, column => {
    across(tab, answer, "td:nth-of-type({column + 1}) .mark").join("")
  })
}

fn untested(tab: BrowserTab, question: Question) -> List<Text> {
  on_table(tab, question, "thead th")
    .filter(heading => heading.contains("Not tested"))
    .map(heading => heading.replace(" Not tested: too few to compare", ""))
}

test "a cell has the letters of the columns that it's clearly higher than" {
  tab = open_tab("/?section=tables")
  expect marks(tab, :would_buy) == ["", "BCD", "CD", "D", ""]
  expect marks(tab, :capital)[1] == "CD"
  expect marks(tab, :might_buy)[1] == "D"
  expect untested(tab, :pass) == []
  tab.type("Confidence", "99% confidence")
  expect marks(tab, :might_buy)[1] == ""
}

test "a column that's too small says so, and neither has letters nor gives its own" {
  tab = open_tab("/?section=tables")
  expect untested(tab, :doubts) == ["18–29 (A)"]
  expect across(tab, :too_dear, ".shaded .share") == ["75%"]
  expect marks(tab, :too_dear)[1] == ""
  expect marks(tab, :no_subscriptions)[4] == "BC"
  expect on_table(tab, :doubts, ".mark").all(mark => not mark.contains("A"))
}

test "41 islanders are tested only without their weights" {
  tab = open_tab("/?section=tables&columns=region")
  expect on_table(tab, :pass, ".mark") == []
  expect untested(tab, :pass) == ["Islands (E)"]
  expect on_table(tab, :pass, ".base-line td:last-child")[..2] == ["41", "28"]
  tab.click("Raw")
  expect untested(tab, :pass) == []
  expect marks(tab, :would_not_buy)[5] == "AD"
  expect marks(tab, :would_buy).map(mark => mark.contains("E"))
    == [false, true, false, true, true, false]
}

test "columns by a follow-up are tested among those who were asked it" {
  expect marks(open_tab("/?section=tables&columns=app"), :would_buy)[1] == "B"
}

test "a large column says that it wasn't tested, if all the others are too small" {
  tab = open_tab("/?section=tables&columns=pass")
  expect untested(tab, :doubts) == ["Yes (A)", "Maybe (B)", "No (C)"]
  tab.visit("/?section=tables&columns=region&cut=under_30.would_buy.capital")
  expect untested(tab, :visits)
    == ["Capital (A)", "North (B)", "Coast (C)", "Valleys (D)", "Islands (E)"]
  expect on_table(tab, :visits, ".mark") == []
}

test "columns that share people have arrows, and no letters" {
  tab = open_tab("/?section=tables&columns=films")
  expect on_table(tab, :pass, "thead th")[2..]
    == ["Action", "Comedy", "Drama", "Horror", "Family", "Documentary"]
  expect tab.texts(css(".mark")).all(mark => mark == "▲" or mark == "▼")
  expect marks(tab, :would_buy)[2..5] == ["", "▼", "▲"]
  expect in_cell(tab, :would_buy, 2).share == "42%"
  expect in_cell(tab, :would_buy, 3)
    == ShownCell { share: "37%", margin: "±5.2", count: "168 people" }
  expect in_cell(tab, :would_buy, 4)
    == ShownCell { share: "57%", margin: "±8.3", count: "88 people" }
}

test "an arrow is against the rest of the table's cut, and not against everyone else" {
  tab = open_tab("/?section=tables&columns=films&cut=under_30")
  expect in_cell(tab, :would_buy, 4)
    == ShownCell { share: "71%", margin: "±13.2", count: "43 people" }
  expect marks(tab, :would_buy)[4] == ""
  expect untested(tab, :pass) == ["Family", "Documentary"]
}

test "the key explains the marks in use, and a screen reader gets them in words" {
  tab = open_tab("/?section=tables")
  expect tab.name_of(css("#row-would_buy .mark", text: "CD")) == "Clearly higher than 45–59 and 60+"
  expect tab.has_text(
    css(".key"),
    "Letters in a cell name the columns that it's clearly higher than",
  )
  tab.type("Columns by", "Films")
  expect tab.name_of(css("#row-would_buy td:nth-of-type(4) .mark"))
    == "Clearly lower than those who gave only other answers"
  expect tab.has_text(css(".key"), "its columns share people and have no letters")
  expect not tab.has_text(css(".key"), "Letters in a cell")
}

test "a screen reader is told of a table's base rows, as well as its answers" {
  tab = open_tab("/?section=tables")
  expect tab.attribute(css("#table-pass table"), "aria-rowcount") == "8"
}

fn is_between(box: BoundingBox, left: F64, right: F64) -> Bool {
  left.round() <= box.x.round() and (box.x + box.width).round() <= right.round()
}

test "on a phone a table scrolls to its last column, with its answers still in view" {
  set_time_limit(120s)
  (width, question, columns_by) =
    each((390, Question.pass, "films"), (320, Question.wish, "doubts"))
  tab = open_tab("/?section=tables&columns={columns_by}")
  tab.resize(width, 800)
  card = "#table-{question.name}"
  expect tab.overflows_horizontally(css("{card} .crosstab"))
  tab.scroll_by(css("{card} .crosstab"), 2_000.0, 0.0)
  frame = tab.bounding_box(css("{card} .crosstab"))
  for answer in question.answers() {
    label = tab.bounding_box(css("#row-{answer.name} th"))
    last = tab.bounding_box(css("#row-{answer.name} td:last-child"))
    expect is_between(label, frame.x, last.x)
    expect is_between(last, label.x + label.width, frame.x + frame.width)
    expect across(tab, answer, ".count").size == across(tab, answer, "td").size
  }

  expect not tab.overflows_horizontally(css("html"))
}

test "a combined row comes between the answers and the base, and has its own letters" {
  tab = open_tab("/?section=tables&cut=would_buy.might_buy")
  expect on_table(tab, :pass, "tbody th")[2..5] == ["No", "Yes or Maybe", "Base"]
  expect on_table(tab, :pass, ".combined td") == [
    "66% ±3.5 620 people",
    "89% ±6.8 BCD 120 people",
    "76% ±6.6 CD 154 people",
    "54% ±5.7 D 170 people",
    "33% ±4.3 176 people",
  ]
  expect tab.count(css(".combined")) == 1
}

test "clicks on the column question add neither a row nor a column" {
  tab = open_tab("/?section=tables&columns=pass&cut=would_buy.might_buy")
  expect on_table(tab, :age, "thead th") == ["Answer", "Total", "Yes (A)", "Maybe (B)", "No (C)"]
  expect tab.count(css(".combined")) == 0
}

test "a combined row has its own arrows, where columns share people" {
  tab = open_tab("/?section=tables&columns=films&cut=would_buy.might_buy")
  expect List.filled_by(
    7,
    column => on_table(tab, :pass, ".combined td:nth-of-type({column + 1}) .mark").join(""),
  ) == ["", "▲", "", "", "▲", "", "▼"]
}
