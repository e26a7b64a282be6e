// One question's cross-table: a row for each answer, and then the base of each column.
import fields
import extra/data_table
import ../format
import ../rules/choice { Choice }
import ../rules/crosstab { Breakdown, Crosstab }
import ../rules/estimate { Verdict }
import ../rules/mark { Mark, is_tested, mark_cell }
import ../rules/questionnaire { Answer, Question }
import ../rules/summary { Turnout }
import ../survey
import ./overlap_note { OverlapNote }
import ./question_title { QuestionTitle }

data Line { label: Text, part: BasePart? = none }

Line is fields.Fields

table BasePart | label: Str {
  base         | "Base"
  effective    | "Effective sample"
  skipped      | "Skipped"
  not_asked    | "Not asked"
}

fn BasePart.count(self, turnout: Turnout) -> Int {
  match self {
    :base => turnout.base.count
    :effective => turnout.base.effective_count()
    :skipped => turnout.skipped
    :not_asked => turnout.not_asked
  }
}

pub view TableCard(crosstab: Crosstab) {
  live lines = lines_for(crosstab.choices)
  live columns = [
    data_table.column("label", "Answer", sortable: false),
    data_table.column("total", "Total", has_data: false),
  ]
    + crosstab.columns.map(
      it => data_table.column(it.answer.name, it.answer.label, has_data: false)
    )
  live table = data_table.table(@lines, it => it.label, @columns)

  <section class="panel stack" id="table-{crosstab.question.name}">
    <header><QuestionTitle question={crosstab.question}/></header>
    if crosstab.cut != survey.cut {
      <p class="note scope">
        "This table shows "<strong>"“{crosstab.cut.describe()}”"</strong>
        ". It isn't cut by its own question, or by the column question."
      </p>
    }
    <data_table.Table
      table={@table}
      label="{crosstab.question.topic} by {crosstab.columns_by.topic}"
      cards={false}
      class="pin-first crosstab"
    >
      view header(index, heading) {
        if crosstab.columns.first_where(it => it.answer.name == heading.field) is some(column) {
          <ColumnHeading answer={column.answer} was_tested={is_tested(crosstab, column)}/>
        } else {
          <data_table.Header table={@table} index={index} column={heading}/>
        }
      }
      view row(index, line) {
        match line.record.part {
          none => <AnswerLine crosstab={crosstab} row={index}/>
          some(part) => <BaseLine crosstab={crosstab} part={part}/>
        }
      }
    </data_table.Table>
    <OverlapNote choices={crosstab.choices}/>
    <UnplacedNote crosstab={crosstab}/>
  </section>
}

fn lines_for(choices: [Choice]) -> List<Line> {
  choices.map(choice => Line { label: choice.label() })
    + BasePart.all.map(part => Line { label: part.label, part })
}

view ColumnHeading(answer: Answer, was_tested: Bool) {
  letter = format.letter(answer)

  <th scope="col">
    {answer.label}
    if not letter.is_empty() { <span class="verdict-higher">" ({letter})"</span> }
    if not was_tested {
      <span class="untested warning">" Not tested: "<span>"too few to compare"</span></span>
    }
  </th>
}

view AnswerLine(crosstab: Crosstab, row: Int) {
  question = crosstab.question
  choice = crosstab.choices[row]

  <tr id="row-{choice.name()}" class.combined={choice.is_combined()}>
    <th scope="row">{choice.label()}</th>
    <Cell question={question} breakdown={crosstab.total} row={row} mark={none}/>
    for column in crosstab.columns {
      mark = mark_cell(crosstab, column, row, survey.confidence)
      <Cell question={question} breakdown={column.group} row={row} mark={mark}/>
    }
  </tr>
}

view Cell(question: Question, breakdown: Breakdown, row: Int, mark: Mark?) {
  measure = survey.yardstick.measure(breakdown.rows[row], question, breakdown.turnout)

  <td class.shaded={mark == :not_tested}>
    <span class="share">{format.whole_percent(measure.share)}</span>
    <span class="margin">" {format.row_margin(measure.precision)} "</span>
    match mark {
      none | some(:not_tested | :unclear) => {}
      some(:letters(above)) => <Letters above={above}/>
      some(:up_arrow) => <Arrow verdict={:higher}/>
      some(:down_arrow) => <Arrow verdict={:lower}/>
    }
    <span class="count">{format.people(measure.count)}</span>
  </td>
}

view Letters(above: [Answer]) {
  against = above.map(answer => answer.label).join(" and ")

  <CellMark verdict={:higher} sign={format.letters(above)} against={against}/>
}

view Arrow(verdict: Verdict) {
  <CellMark
    verdict={verdict}
    sign={format.arrow(verdict)}
    against="those who gave only other answers"
  />
}

view CellMark(verdict: Verdict, sign: Str, against: Str) {
  <span class="mark verdict-{verdict.name}" role="img" aria-label="{verdict.label} than {against}">
    {sign}
  </span>
}

view BaseLine(crosstab: Crosstab, part: BasePart) {
  <tr class="base-line {part.name}">
    <th scope="row">{part.label}</th>
    <td>{part.count(crosstab.total.turnout).with_commas()}</td>
    for column in crosstab.columns { <td>{part.count(column.group.turnout).with_commas()}</td> }
  </tr>
}

view UnplacedNote(crosstab: Crosstab) {
  (not_asked, skipped) = (crosstab.unplaced.not_asked, crosstab.unplaced.skipped)

  if not_asked + skipped > 0 {
    <p class="note unplaced">
      "Total's base has {format.people(not_asked + skipped)} in no other column, for not answering "
      "“{crosstab.columns_by.topic}”: {not_asked.with_commas()} not asked and "
      "{skipped.with_commas()} skipped."
    </p>
  }
}
