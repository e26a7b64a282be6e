// Ways for the page tests to work the page and read it back. Nothing here works out a figure.
import csv
import test_tabs { BrowserTab, TestFile, css }
import ./rules/questionnaire { Answer, Question }

pub fn on_card(tab: BrowserTab, question: Question, part: Str) -> List<Text> {
  tab.texts(css("#question-{question.name} {part}"))
}

// The text in each part of a card's row.
pub data ShownRow { label: Text, share: Text, margin: Text, count: Text, mark: Text = "" }

pub fn on_row(tab: BrowserTab, answer: Answer) -> ShownRow {
  read_row(tab, "#answer-{answer.name}")
}

pub fn on_combined_row(tab: BrowserTab, question: Question) -> ShownRow {
  read_row(tab, "#question-{question.name} .combined")
}

fn read_row(tab: BrowserTab, row: Str) -> ShownRow {
  ShownRow {
    label: only_text(tab, "{row} .label"),
    share: only_text(tab, "{row} .share"),
    margin: only_text(tab, "{row} .margin"),
    count: only_text(tab, "{row} .count"),
    mark: only_text(tab, "{row} .mark"),
  }
}

fn only_text(tab: BrowserTab, selector: Str) -> Text {
  [text] = tab.texts(css(selector)) else panic("the page should have just one {selector}")
  text
}

pub fn pick(tab: BrowserTab, answer: Answer) { tab.click(css("#answer-{answer.name}")) }

pub fn pinned_count(tab: BrowserTab) -> Text { tab.texts(css(".headcount")).join("") }

pub fn on_table(tab: BrowserTab, question: Question, part: Str) -> List<Text> {
  tab.texts(css("#table-{question.name} {part}"))
}

// A part of each of an answer's cells in its table, starting with Total's.
pub fn across(tab: BrowserTab, answer: Answer, part: Str) -> List<Text> {
  tab.texts(css("#row-{answer.name} {part}"))
}

pub data ShownCell { share: Text, margin: Text, count: Text }

// Total is column 0.
pub fn in_cell(tab: BrowserTab, answer: Answer, column: Int) -> ShownCell {
  ShownCell {
    share: across(tab, answer, ".share")[column],
    margin: across(tab, answer, ".margin")[column],
    count: across(tab, answer, ".count")[column],
  }
}

// Clicks a button, and returns the file that it saves.
pub fn download(tab: BrowserTab, button: Str) -> TestFile {
  earlier = tab.downloads().size
  tab.click(button)
  tab.downloads()[earlier]
}

pub fn csv_rows(file: TestFile) -> List<List<Text>> { csv.rows(file.text(), ',') }

// The lines as they're written, with their quotes, and with the byte order mark on the first.
pub fn csv_lines(file: TestFile) -> List<Text> {
  text = file.text()
  body = text.strip_suffix("\r\n") else panic("the last line is ended too")
  body.split_text("\r\n").list().map(line => copy line)
}
