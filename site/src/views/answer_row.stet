// One answer, or the clicked ones combined: its share as a bar, its margin as a whisker, and
// the exact number of people.
import ../format
import ../rules/measure { Measure, Precision }
import ../rules/share { Share }
import ../rules/summary { Row }
import ../survey
import ./steady

pub view AnswerRow(row: Row, measure: Measure) {
  id: HtmlName = "answer-{row.choice.name()}"

  match row.choice {
    :single(answer) => <button
      class="plain answer"
      id={id}
      aria-pressed={survey.cut.answers.has(answer)}
      on.click={steady.toggle(answer)}
    >
      <Reading row={row} measure={measure}/>
    </button>
    :combined(_, _) => <div class="answer combined" id={id}>
      <Reading row={row} measure={measure}/>
    </div>
  }
}

view Reading(row: Row, measure: Measure) {
  others = row.others.share()

  <span class="label">{row.choice.label()}</span>
  <span class="mark verdict-{row.verdict.name}">
    if row.verdict.is_marked and others is some(theirs) {
      <span role="img" aria-label={row.verdict.label}>{format.arrow(row.verdict)}</span>
      " vs {format.whole_percent(theirs)}"
    }
  </span>
  <span class="numbers">
    <span class="share">{format.whole_percent(measure.share)}</span>
    <span class="margin">{format.row_margin(measure.precision)}</span>
    <span class="count">{measure.count.with_commas()}</span>
  </span>
  <span class="sr-only">
    if measure.count == 1 { " person" } else { " people" }
  </span>
  <span class="track">
    if measure.share is some(share) {
      <Bar share={share} precision={measure.precision} others={others}/>
    }
  </span>
}

view Bar(share: Share, precision: Precision, others: Share?) {
  <span class="bar" style.width="{along(share.to_float())}%"></span>
  if precision is :estimated(found) {
    <span
      class="whisker"
      style.left="{along(found.low)}%"
      style.width="{along(found.high - found.low)}%"
    ></span>
  }
  if others is some(theirs) {
    <span class="others" style.left="{along(theirs.to_float())}%"></span>
  }
}

// How far along the track a share lies, as a percentage.
fn along(share: F64) -> F64 { (share * 100.0).round_to(1) }

pub view Legend() {
  <ul class="note legend">
    <li>
      <span class="bar"></span>
      if survey.is_weighted { "Weighted share" } else { "Raw share, with no weights" }
    </li>
    <li><span class="whisker"></span>"Margin at {survey.confidence.percent}% confidence"</li>
    <li><span class="others"></span>"Everyone else"</li>
    <li>
      <span class="verdict-higher">"▲"</span><span class="verdict-lower">"▼"</span>
      "Clearly different from them"
    </li>
    <li>"Counts are unweighted"</li>
  </ul>
}
