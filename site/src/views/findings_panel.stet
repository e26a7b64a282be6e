// What stands out about the group, or else what the weights do to the whole sample.
import ../format
import ../rules/findings { Finding }
import ../rules/reasons { findings_reason }
import ../survey
import ../wording

const most_shown = 5

pub view FindingsPanel() {
  <section class="panel findings">
    if survey.cut.is_everyone() { <Shifts/> } else { <Differences/> }
  </section>
}

view Shifts() {
  <h2>"What weighting changes"</h2>
  if survey.is_weighted {
    shifts = findings.shifts(survey.summaries)
    for index, found in shifts if index < most_shown key found.answer {
      <Line found={found} counts={format.people(found.row.group.part.count)}>
        <span class="muted">"{format.whole_percent(found.against)} → "</span>
        <strong>{format.whole_percent(found.share)}</strong>
      </Line>
    }
  } else {
    <p>"These are the raw replies, in which older customers have far too much say."</p>
    <button on.click={survey.set_weighted(true)}>"Apply the weights"</button>
  }
}

view Differences() {
  differences = findings.differences(survey.summaries, survey.cut)

  <h2>"How they differ from the rest"</h2>
  if format.sides(survey.cut, survey.split_counts) is some(sides) {
    <div class="note sides">{sides}</div>
  }
  if differences.is_empty() {
    reason = findings_reason(survey.summaries, survey.cut, survey.group, survey.split_counts)
    <p>{wording.in_findings(reason, survey.group, survey.split_counts)}</p>
  }
  for index, found in differences if index < most_shown key found.answer {
    (ours, theirs) = (found.row.group.part.count, found.row.others.part.count)
    <Line found={found} counts="{format.people(ours)} vs {theirs.with_commas()}">
      <strong class="verdict-{found.row.verdict.name}">
        "{format.arrow(found.row.verdict)} {format.whole_percent(found.share)}"
      </strong>
      <span class="muted">" vs {format.whole_percent(found.against)}"</span>
    </Line>
  }
}

// A line has to be given `counts`, the exact numbers of people behind its shares.
view Line(found: Finding, counts: Str, children: view()) {
  <button class="plain finding" on.click={Window.focus("answer-{found.answer.name}")}>
    <span>
      <span class="note">{found.answer.question.topic}</span>
      <span class="label">{found.answer.label}</span>
    </span>
    <span class="numbers">
      <span class="figures">children()</span>
      <span class="note counts">{counts}</span>
    </span>
  </button>
}
