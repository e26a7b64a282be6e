// The combined row on a card. Figures, Tables and the download have more of their own tests for it.
import test_tabs { css, open_tab }
import ../reading { ShownRow, on_card, on_combined_row, on_row, on_table, pick, pinned_count }
import ../rules/questionnaire { Question }

with test_tabs

test "a second click on a question adds a row for both answers, and Back takes it away" {
  tab = open_tab("/")
  pick(tab, :might_buy)
  expect tab.count(css(".combined")) == 0
  pick(tab, :would_buy)
  expect on_card(tab, :pass, ".label") == ["Yes", "Maybe", "No", "Yes or Maybe"]
  expect on_combined_row(tab, :pass)
    == ShownRow { label: "Yes or Maybe", share: "66%", margin: "±3.5", count: "620" }
  expect on_card(tab, :pass, ".base strong") == ["Base: 1,165 answered"]
  expect tab.count(css(".combined")) == 1
  tab.click("Raw")
  expect on_combined_row(tab, :pass)
    == ShownRow { label: "Yes or Maybe", share: "53%", margin: "±2.9", count: "620" }
  tab.back()
  tab.back()
  expect tab.count(css(".combined")) == 0
}

test "a combined row can't be clicked" {
  tab = open_tab("/?cut=would_buy.might_buy")
  expect on_card(tab, :pass, ".answers button .label") == ["Yes", "Maybe", "No"]
  address = tab.address()
  tab.click(css(".combined"))
  expect tab.address() == address
}

test "a combined row is for the card's group, and is marked only if that's large enough" {
  tab = open_tab("/?cut=would_buy.might_buy.from_60")
  expect on_combined_row(tab, :pass) == ShownRow {
    label: "Yes or Maybe",
    share: "33%",
    margin: "±4.3",
    count: "176",
    mark: "▼ vs 74%",
  }

  pick(tab, :from_60)
  pick(tab, :islands)
  expect on_combined_row(tab, :pass)
    == ShownRow { label: "Yes or Maybe", share: "51%", margin: "±17.4", count: "15" }
  expect on_card(tab, :pass, ".base li") == ["Base: 41 answered (effective 28)"]
}

test "two answers with no mark can have one together" {
  tab = open_tab("/?cut=excellent.good.would_buy")
  expect (on_row(tab, :excellent).share, on_row(tab, :excellent).mark) == ("26%", "")
  expect (on_row(tab, :good).share, on_row(tab, :good).mark) == ("35%", "")
  expect on_combined_row(tab, :rating) == ShownRow {
    label: "Excellent or Good",
    share: "61%",
    margin: "±6.4",
    count: "234",
    mark: "▼ vs 70%",
  }

  expect tab.count(css(".finding")) > 0
  expect not tab.texts(css(".finding .label")).has("Excellent or Good")
}

test "a combined row is fixed when the weighting sets its answers" {
  tab = open_tab("/?cut=under_30.from_30")
  expect on_combined_row(tab, :age)
    == ShownRow { label: "18–29 or 30–44", share: "58%", margin: "fixed", count: "347" }
  tab.click("Raw")
  expect on_combined_row(tab, :age)
    == ShownRow { label: "18–29 or 30–44", share: "29%", margin: "±2.6", count: "347" }
}

test "all of a question's answers make its whole base" {
  expect on_combined_row(open_tab("/?cut=would_buy.might_buy.would_not_buy"), :pass)
    == ShownRow { label: "Yes or Maybe or No", share: "100%", margin: "±0.5", count: "1,165" }
}

test "a follow-up's combined row has that question's base, and dashes if it's empty" {
  tab = open_tab("/?cut=very_easy.fairly_easy")
  expect on_combined_row(tab, :app)
    == ShownRow { label: "Very easy or Fairly easy", share: "82%", margin: "±5.2", count: "251" }
  expect on_card(tab, :app, ".base strong") == ["Base: 321 answered"]
  pick(tab, :by_phone)
  expect on_combined_row(tab, :app)
    == ShownRow { label: "Very easy or Fairly easy", share: "–", margin: "–", count: "0" }
}

test "on a phone a combined row can all be read, on its card, under Figures and in its table" {
  set_time_limit(120s)
  (width, question, answers) = each(
    (390, Question.app, "very_easy.fairly_easy"),
    (320, Question.films, "action.comedy.horror.family.documentary.from_60"),
  )
  tab = open_tab("/?cut={answers}")
  tab.resize(width, 800)
  for part in [".combined", ".combined .label", "html"] {
    expect not tab.overflows_horizontally(css(part))
  }

  count = tab.bounding_box(css(".combined .count"))
  expect count.x + count.width <= F64(width)
  tab.click("Figures for {question.topic}")
  for part in ["dialog", "dialog .combined"] { expect not tab.overflows_horizontally(css(part)) }

  tab.press("escape")
  tab.click("Tables")
  for part in [".combined th", "html"] { expect not tab.overflows_horizontally(css(part)) }

  // The pinned label leaves room for a whole column beside it.
  frame = tab.bounding_box(css("#table-{question.name} .crosstab"))
  total = tab.bounding_box(css(".combined td:first-of-type"))
  expect total.x + total.width <= frame.x + frame.width
}

test "where several answers are allowed, a combined row counts people once, and says so" {
  // Added up, Action and Comedy would be 106%, and 1,103 people.
  tab = open_tab("/?cut=action.comedy")
  expect on_combined_row(tab, :films)
    == ShownRow { label: "Action or Comedy", share: "78%", margin: "±3.1", count: "853" }
  expect pinned_count(tab).starts_with("853 people")
  note = "The combined row counts each person once, even if they gave several of its answers."
  expect on_card(tab, :films, ".overlap") == [note]
  tab.click("Figures for Films")
  expect tab.texts(css("dialog .overlap")) == [note]
  tab.press("escape")
  tab.click("Tables")
  expect on_table(tab, :films, ".combined td")[0] == "78% ±3.1 853 people"
  expect on_table(tab, :films, ".overlap") == [note]
  tab.visit("/?cut=action.would_buy.might_buy")
  expect tab.count(css(".overlap")) == 0
}
