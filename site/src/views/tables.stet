// Every question as a cross-table, with columns by one that the reader picks.
import ../rules/questionnaire { Question }
import ../survey
import ./table_card { TableCard }

pub view Tables() {
  <div class="tables">
    <section class="panel stack" aria-label="About the tables">
      <div class="row controls">
        <label>
          "Columns by"
          <select value={survey.columns_by} on.change={survey.set_columns_by(value)}>
            for question in Question.all {
              <option value={question.name}>{question.topic}</option>
            }
          </select>
        </label>
      </div>
      <Key/>
    </section>
    for crosstab in survey.crosstabs { <TableCard crosstab={crosstab}/> }
  </div>
}

view Key() {
  <ul class="note key" aria-label="Key">
    <li>
      if survey.is_weighted { "Weighted shares" } else { "Raw shares" }
      ", with margins at {survey.confidence.percent}% confidence. Counts are unweighted. To cut the "
      "tables, click answers on Results."
    </li>
  </ul>
}
