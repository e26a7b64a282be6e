// Ways for the page tests to read the page. The figures that they expect were worked out from the
// same 1,200 forms by a separate program.
import test_tabs { BrowserTab, css }
import ./rules/questionnaire { Answer, Question }

pub fn on_card(tab: BrowserTab, question: Question, part: Str) -> List<Text> {
  tab.texts(css("#question-{question.name} {part}"))
}

// An answer's share, margin, count and mark.
pub fn on_row(tab: BrowserTab, answer: Answer) -> List<Text> {
  ["share", "margin", "count", "mark"].flat_map(
    part => tab.texts(css("#answer-{answer.name} .{part}"))
  )
}

pub fn pick(tab: BrowserTab, answer: Answer) { tab.click(css("#answer-{answer.name}")) }

pub fn headcount(tab: BrowserTab) -> Text { tab.texts(css(".headcount")).join("") }

pub fn on_table(tab: BrowserTab, question: Question, part: Str) -> List<Text> {
  tab.texts(css("#table-{question.name} {part}"))
}

// A part of each of an answer's cells in its table, starting with Total's.
pub fn across(tab: BrowserTab, answer: Answer, part: Str) -> List<Text> {
  tab.texts(css("#row-{answer.name} {part}"))
}

// A cell's share, margin and count. Total is column 0.
pub fn in_cell(tab: BrowserTab, answer: Answer, column: Int) -> List<Text> {
  [".share", ".margin", ".count"].map(part => across(tab, answer, part)[column])
}

// The label, share, margin, count and mark of a card's combined row.
pub fn on_combined_row(tab: BrowserTab, question: Question) -> List<Text> {
  ["label", "share", "margin", "count", "mark"].flat_map(
    part => on_card(tab, question, ".combined .{part}")
  )
}
