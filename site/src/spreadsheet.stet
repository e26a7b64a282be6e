// The CSV files that the page saves.
import csv
import ./format
import ./rules/crosstab { Breakdown, Crosstab }
import ./rules/estimate { Confidence }
import ./rules/mark { Mark, mark_cell }
import ./rules/measure { Measure, Yardstick }
import ./rules/person { Person }
import ./rules/questionnaire { Question }
import ./rules/summary { Turnout }
import ./rules/targets { Targets, customer_records, weighting_questions }

// This has all that it takes to check the page's figures.
pub fn respondents_csv(people: [Person]) -> Text {
  var writer = csv.Writer.for_people(',')
  writer.write_cell("Respondent")
  writer.write_cell("Weight")
  for question in Question.all { writer.write_cell(question.topic) }

  writer.end_row()
  for person in people {
    writer.write_cell("{person.id}")
    writer.write_cell(format.weight(person.weight))
    for question in Question.all { writer.write_cell(format.reply(person, question)) }

    writer.end_row()
  }

  for_excel(writer.take_text())
}

// Without this mark, Excel garbles the pound signs and dashes.
fn for_excel(text: Str) -> Text { "\u{feff}{text}" }

const table_headings: List<Text> = [
  "Question", "Answer", "Columns by", "Column", "Letter", "Share", "Margin", "People", "Base",
  "Effective", "Skipped", "Not asked", "Mark", "Cut", "Weights", "Confidence",
]

// A line for each cell of each table.
pub fn tables_csv(crosstabs: [Crosstab], yardstick: Yardstick) -> Text {
  (targets, confidence) = (yardstick.targets, yardstick.confidence)
  var writer = csv.Writer.for_people(',')
  writer.write_row(table_headings)
  for crosstab in crosstabs {
    question = crosstab.question
    settings = [crosstab.cut.describe(), describe_weights(targets), "{confidence.percent}"]
    for row, choice in crosstab.choices {
      for cell in cells_in_row(crosstab, row, confidence) {
        place: List<Text> = [
          question.topic,
          choice.label(),
          crosstab.columns_by.topic,
          cell.column,
          cell.letter,
        ]
        turnout = cell.breakdown.turnout
        measure = yardstick.measure(cell.breakdown.rows[row], question, turnout)
        writer.write_row(place + numbers(measure, turnout) + [cell.mark] + settings)
      }
    }
  }

  for_excel(writer.take_text())
}

data Cell { column: Text, letter: Text = "", breakdown: Breakdown, mark: Text = "" }

fn cells_in_row(crosstab: Crosstab, row: Int, confidence: Confidence) -> List<Cell> {
  [Cell { column: "Total", breakdown: crosstab.total }] + crosstab.columns.map(column => Cell {
    column: column.answer.label,
    letter: format.letter(column.answer),
    breakdown: column.group,
    mark: describe_mark(mark_cell(crosstab, column, row, confidence)),
  })
}

// Everything from Share to Not asked.
fn numbers(measure: Measure, turnout: Turnout) -> List<Text> {
  [
    format.csv_percent(measure.share),
    format.csv_margin(measure.precision),
    "{measure.count}",
    "{turnout.base.count}",
    "{turnout.base.effective_count()}",
    "{turnout.skipped}",
    "{turnout.not_asked}",
  ]
}

fn describe_mark(mark: Mark) -> Text {
  match mark {
    :not_tested => "not tested"
    :unclear => ""
    :letters(above) => format.letters(above)
    :up_arrow => "higher"
    :down_arrow => "lower"
  }
}

fn describe_weights(targets: Targets?) -> Text {
  known = targets else return "Raw"
  if known == customer_records { return "Customer records" }
  parts = weighting_questions.map(question => {
    shares = known.of_question(question).map(target => "{target.answer.label} {target.percent}%")
    "{question.topic}: {shares.join(", ")}"
  })

  parts.join(", and ")
}
