// What stands out about the group, or else what the weights do to the whole sample.
import ../format
import ../rules/estimate { least_effective_count }
import ../rules/findings { Finding }
import ../survey

const most_shown = 5

pub view FindingsPanel() {
  <section class="panel findings">
    if survey.cut.is_everyone() { <Shifts/> } else { <Differences/> }
  </section>
}

view Shifts() {
  <h2>"What weighting changes"</h2>
  if survey.is_weighted {
    shifts = findings.shifts(survey.summaries)
    for index, found in shifts if index < most_shown key found.answer {
      <Line found={found} counts={format.people(found.row.group.part.count)}>
        <span class="muted">"{format.percent(found.against)} → "</span>
        <strong>{format.percent(found.share)}</strong>
      </Line>
    }
  } else {
    <p>"These are the raw replies, in which older customers have far too much say."</p>
    <button on.click={survey.set_weighted(true)}>"Apply the weights"</button>
  }
}

view Differences() {
  differences = findings.differences(survey.summaries, survey.cut)

  <h2>"How they differ from the rest"</h2>
  if format.sides(survey.cut, survey.headcount) is some(sides) {
    <div class="note sides">{sides}</div>
  }
  if differences.is_empty() { <p>{why_nothing_differs()}</p> }
  for index, found in differences if index < most_shown key found.answer {
    (ours, theirs) = (found.row.group.part.count, found.row.others.part.count)
    <Line found={found} counts="{format.people(ours)} vs {theirs.with_commas()}">
      <strong class="verdict-{found.row.verdict.name}">
        "{format.arrow(found.row.verdict)} {format.percent(found.share)}"
      </strong>
      <span class="muted">" vs {format.percent(found.against)}"</span>
    </Line>
  }
}

fn why_nothing_differs() -> Text {
  // Those who are left out are outside the group too, and there may be plenty of them.
  other_side = if survey.headcount.left_out() == 0 { "outside it" } else { "among everyone else" }
  match findings.why_nothing_differs(survey.summaries, survey.cut, survey.group, survey.headcount) {
    :nobody => "Nobody gave all of these answers. Try taking one away."
    :everyone => "That's everyone, so there's nobody to compare them with."
    :nobody_else =>
      "Nobody else answered every clicked question, " + "so there's nobody to compare them with."
    :small_group => "This group has an effective sample of only {survey.group.effective_count()}. "
      + "It takes {least_effective_count} before a difference is marked."
    :small_bases => "Nothing was tested, since no question has an effective sample of "
      + "{least_effective_count} both in this group and {other_side}."
    :no_clear_gap => "No clear difference can be shown."
  }
}

// A line has to be given `counts`, the exact numbers of people behind its shares.
view Line(found: Finding, counts: Str, children: view()) {
  <button class="plain finding" on.click={Window.focus("answer-{found.answer.name}")}>
    <span>
      <span class="note">{found.answer.question.topic}</span>
      <span class="label">{found.answer.label}</span>
    </span>
    <span class="numbers">
      <span class="figures">children()</span>
      <span class="note counts">{counts}</span>
    </span>
  </button>
}
