// The respondents as a CSV file, which has all that it takes to check the page's figures.
import csv
import ./format
import ./rules/person { Person }
import ./rules/questionnaire { Question }

pub fn respondents_csv(people: [Person]) -> Text {
  var writer = csv.Writer.for_people(',')
  writer.write_cell("Respondent")
  writer.write_cell("Weight")
  for question in Question.all { writer.write_cell(question.topic) }

  writer.end_row()
  for person in people {
    writer.write_cell("{person.id}")
    writer.write_cell(format.weight(person.weight))
    for question in Question.all { writer.write_cell(format.reply(person, question)) }

    writer.end_row()
  }

  // Without this mark, Excel garbles the pound signs and dashes.
  "\u{feff}{writer.take_text()}"
}
