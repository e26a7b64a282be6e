// The weight for each age in each region, and the precision that the weights cost.
import fields
import extra/data_table { column }
import ../format
import ../rules/estimate { margin_at_half }
import ../rules/person { in_people }
import ../rules/questionnaire { Answer, Question }
import ../rules/tally { Tally, tally }
import ../survey

data Line { region: Answer }
Line is fields.Fields

pub view WeightsPanel() {
  live columns = [column("region", "Region", sortable: false)]
    + Question.age.answers().map(age => column(age.name, age.label, numeric: true, has_data: false))
  live lines = Question.region.answers().map(region => Line { region })
  live table = data_table.table(@lines, line => line.region.name, @columns)

  <section class="panel weights">
    <div>
      <h2>"The weights, and what they cost"</h2>
      <p class="note">
        "The more unevenly people count, the less the sample tells us, so margins widen."
      </p>
    </div>
    <Cost
      raw={tally(survey.unweighted_sample, _ => true)}
      weighted={tally(survey.raked.people, _ => true)}
    />
    <data_table.Table table={@table} label="Weights by region and age" cards={false}>
      view cell(line, field) {
        if Answer.from_name(field) is some(age) {
          <Cell age={age} region={line.region}/>
        } else {
          {line.region.label}
        }
      }
    </data_table.Table>
  </section>
}

view Cost(raw: Tally, weighted: Tally) {
  margins = [raw, weighted].filter_map(base => margin_at_half(base, survey.confidence))

  <dl>
    <div>
      <dt class="note">"Effective sample"</dt>
      <dd>"{raw.count.with_commas()} → {weighted.effective_count().with_commas()}"</dd>
    </div>
    <div>
      <dt class="note">"Margin at 50%"</dt><dd>{margins.map(format.plus_or_minus).join(" → ")}</dd>
    </div>
    <div>
      <dt class="note">"Design effect"</dt>
      <dd>{(F64(weighted.count) / weighted.effective_size()).to_fixed(2)}</dd>
    </div>
  </dl>
}

view Cell(age: Answer, region: Answer) {
  members = tally(survey.raked.people, person => person.chose(age) and person.chose(region))
  weight = in_people(members.weight) / F64(members.count)

  // Doubling and halving are equally large changes, so they get equally strong tints.
  hue = if weight > 1.0 { 39 } else { 184 }
  strength = min(weight.log2().abs() * 0.22, 0.5)

  <span
    class="cell"
    id="weight-{age.name}-{region.name}"
    style.background-color="hsl({hue} 70% 48% / {strength})"
  >
    <strong>"×{weight.to_fixed(if weight < 0.1 { 4 } else { 2 })}"</strong>
    <span>" {format.people(members.count)}"</span>
  </span>
}
