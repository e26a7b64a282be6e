// One answer: its share as a bar, its margin as a whisker, and the exact number of people.
import ../format
import ../rules/estimate { Estimate }
import ../rules/summary { Row }

pub view AnswerRow(row: Row) {
  found = row.group.estimate(:usual)

  <div class="answer" id="answer-{row.answer.name}">
    <span class="label">{row.answer.label}</span>
    <span class="share">{found.map(it => format.percent(it.share)) else "–"}</span>
    <span class="margin">{found.map(it => format.margin(it.margin())) else "–"}</span>
    <span class="count">{row.group.part.count.with_commas()}</span>
    <span class="track">
      if found is some(shown) { <Bar found={shown}/> }
    </span>
  </div>
}

view Bar(found: Estimate) {
  <span class="bar" style.width="{found.share * 100.0}%"></span>
  <span
    class="whisker"
    style.left="{found.low * 100.0}%"
    style.width="{(found.high - found.low) * 100.0}%"
  ></span>
}
