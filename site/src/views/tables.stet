// Every question as a cross-table, with columns by one that the reader picks.
import browser
import icons { Icon }
import ../rules/estimate { least_effective_count }
import ../rules/questionnaire { Question }
import ../spreadsheet { tables_csv }
import ../survey
import ./table_card { TableCard }

pub view Tables() {
  <div class="tables">
    <section class="panel stack" aria-label="About the tables">
      <div class="row controls">
        <label>
          "Columns by"
          <select value={survey.columns_by} on.change={survey.set_columns_by(value)}>
            for question in Question.all {
              <option value={question.name}>{question.topic}</option>
            }
          </select>
        </label>
        <button on.click={download()}><Icon name={icons.download}/>"Download tables"</button>
      </div>
      <Key/>
    </section>
    for crosstab in survey.crosstabs { <TableCard crosstab={crosstab}/> }
  </div>
}

fn download() {
  Files.download(File([tables_csv(survey.crosstabs, survey.yardstick)], "tables.csv"))
}

view Key() {
  <ul class="note key" aria-label="Key">
    <li>
      if survey.is_weighted { "Weighted shares" } else { "Raw shares" }
      ", with margins at {survey.confidence.percent}% confidence. Counts are unweighted. To cut the "
      "tables, click answers on Results."
    </li>
    match survey.columns_by.kind {
      :one_answer => <li>
        <strong class="verdict-higher">"Letters"</strong>
        " in a cell name the columns that it's clearly higher than, in the same row."
      </li>
      :several_answers => <li>
        "“{survey.columns_by.topic}” takes several answers, so its columns share people and have no "
        "letters. "
        <span class="verdict-higher">"▲"</span>" is clearly higher, and "
        <span class="verdict-lower">"▼"</span>
        " clearly lower, than those in the table who answered "
        "it without giving that column's answer."
      </li>
    }
    <li>
      <strong class="warning">"Not tested"</strong>
      " means that a column, or all that it could be compared with, has an effective sample under "
      "{least_effective_count}. It has no marks, but it may still differ."
    </li>
    <li>
      "Total is never tested. Each test stands alone, with no correction for many comparisons."
    </li>
    <li class="narrow-only">"Scroll a table sideways for its other columns."</li>
  </ul>
}
