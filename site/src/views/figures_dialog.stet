// All the figures behind one question's card, for someone who wants to check them or quote them.
import fields
import extra/data_table { column }
import widgets/dialog
import ../format
import ../rules/measure { Measure }
import ../rules/reasons { CardReason }
import ../rules/summary { Row, Summary, Turnout }
import ../survey
import ../wording
import ./overlap_note { OverlapNote }

data Line {
  answer: Text,
  people: Int,
  raw: Text,
  share: Text,
  range: Text,
  other_people: Int,
  others: Text,
  verdict: Text,
  is_combined: Bool,
}

Line is fields.Fields

fn line(row: Row, measure: Measure) -> Line {
  Line {
    answer: row.choice.label(),
    people: measure.count,
    raw: format.decimal_percent(row.group.unweighted_share()),
    share: format.decimal_percent(measure.share),
    range: format.row_interval(measure.precision),
    other_people: row.others.part.count,
    others: format.decimal_percent(row.others.share()),
    verdict: "{format.arrow(row.verdict)} {row.verdict.label}".trim(),
    is_combined: row.choice.is_combined(),
  }
}

pub view FiguresDialog(summary: Summary, reason: CardReason?, on.close) {
  live is_alone = summary.others.people() == 0
  live has_verdicts = reason?.has_both_bases else true
  live sides = format.sides(summary.cut, summary.split_counts)
  live columns = [
    column("answer", "Answer", sortable: false),
    figure_column("people", "People"),
    figure_column("raw", "Raw"),
    figure_column("share", "Weighted", hidden: not survey.is_weighted),
    figure_column("range", "{survey.confidence.percent}% interval"),
    figure_column("other_people", "Other people", hidden: @is_alone),
    figure_column("others", "Their share", hidden: @is_alone),
    column("verdict", "This group", sortable: false, hidden: not @has_verdicts),
  ]
  live lines = summary.rows.map(row => {
    line(row, survey.yardstick.measure(row.group, summary.question, summary.group))
  })

  live table = data_table.table(@lines, it => it.answer, @columns)

  <dialog.Dialog class="figures-dialog" aria-label="Figures" on.close={on.close()}>
    <div class="stack">
      <div class="heading">
        <div>
          <p class="eyebrow">{summary.cut.describe()}</p>
          <h2>{summary.question.wording}</h2>
        </div>
        <button on.click={on.close()}>"Close"</button>
      </div>
      if @sides is some(sides) { <p class="note sides">{sides}</p> }
      if wording.under_figures(reason) is some(words) { <p class="warning">{words}</p> }
      <data_table.Table table={@table} label={summary.question.topic}>
        view row(index, row) {
          <data_table.TableRow
            table={@table}
            index={index}
            row={row}
            class.combined={row.record.is_combined}
          />
        }
      </data_table.Table>
      <OverlapNote choices={summary.choices()}/>
      <div class="note bases">
        // This tells the question's own skipped and not-asked counts from the cut's, above.
        if @sides is not none { <strong>"The base for “{summary.question.topic}”"</strong> }
        <p>"This group: {base_sum(summary.group)}"</p>
        if not @is_alone { <p>"Everyone else: {base_sum(summary.others)}"</p> }
      </div>
    </div>
  </dialog.Dialog>
}

fn figure_column(field: Str, label: Str, hidden: Bool = false) -> data_table.Column {
  column(field, label, sortable: false, hidden: hidden, numeric: true)
}

fn base_sum(turnout: Turnout) -> Text {
  "{format.people(turnout.people())} − {turnout.not_asked.with_commas()} not asked"
    + " − {turnout.skipped.with_commas()} skipped = a base of {turnout.base.count.with_commas()},"
    + " as precise as {turnout.base.effective_count().with_commas()} of equal weight."
}
