// Ways for the page tests to work the page and read it back. Nothing here works out a figure.
import csv
import test_tabs { BrowserTab, TestFile, css }
import ./rules/questionnaire { Answer, Question }

pub fn on_card(tab: BrowserTab, question: Question, part: Str) -> List<Text> {
  tab.texts(css("#question-{question.name} {part}"))
}

// An answer's share, margin, count and mark.
pub fn on_row(tab: BrowserTab, answer: Answer) -> List<Text> {
  ["share", "margin", "count", "mark"].flat_map(
    part => tab.texts(css("#answer-{answer.name} .{part}"))
  )
}

pub fn pick(tab: BrowserTab, answer: Answer) { tab.click(css("#answer-{answer.name}")) }

pub fn headcount(tab: BrowserTab) -> Text { tab.texts(css(".headcount")).join("") }

pub fn on_table(tab: BrowserTab, question: Question, part: Str) -> List<Text> {
  tab.texts(css("#table-{question.name} {part}"))
}

// A part of each of an answer's cells in its table, starting with Total's.
pub fn across(tab: BrowserTab, answer: Answer, part: Str) -> List<Text> {
  tab.texts(css("#row-{answer.name} {part}"))
}

// A cell's share, margin and count. Total is column 0.
pub fn in_cell(tab: BrowserTab, answer: Answer, column: Int) -> List<Text> {
  [".share", ".margin", ".count"].map(part => across(tab, answer, part)[column])
}

// The label, share, margin, count and mark of a card's combined row.
pub fn on_combined_row(tab: BrowserTab, question: Question) -> List<Text> {
  ["label", "share", "margin", "count", "mark"].flat_map(
    part => on_card(tab, question, ".combined .{part}")
  )
}

// Clicks a button, and returns the file that it saves.
pub fn download(tab: BrowserTab, button: Str) -> TestFile {
  earlier = tab.downloads().size
  tab.click(button)
  tab.downloads()[earlier]
}

pub fn csv_rows(file: TestFile) -> List<List<Text>> { csv.rows(file.text(), ',') }

// The lines as they're written, with their quotes, and with the byte order mark on the first.
pub fn csv_lines(file: TestFile) -> List<Text> {
  text = file.text()
  body = text.strip_suffix("\r\n") else panic("the last line is ended too")
  body.split_text("\r\n").list().map(line => copy line)
}
