// The bar that stays in view, and says who is being shown and exactly how many they are.
import icons { Icon }
import ../format
import ../rules/cut { Cut }
import ../rules/estimate { Confidence }
import ../rules/targets { customer_records }
import ../survey

pub view CutBar() {
  <div class="cut-bar">
    <p class="headcount" role="status">
      <strong>{format.people(survey.group.count)}</strong>
      <span class="note">" effective {survey.group.effective_count().with_commas()}"</span>
    </p>
    <Chips/>
    <div class="segmented" role="group" aria-label="Weights">
      <button aria-pressed={survey.is_weighted} on.click={survey.set_weighted(true)}>
        "Weighted"
      </button>
      <button aria-pressed={not survey.is_weighted} on.click={survey.set_weighted(false)}>
        "Raw"
      </button>
    </div>
    <select
      aria-label="Confidence"
      value={survey.confidence}
      on.change={survey.set_confidence(value)}
    >
      for level in Confidence.all {
        <option value={level.name}>"{level.percent}% confidence"</option>
      }
    </select>
  </div>
}

view Chips() {
  <div class="chips" tabindex="-1">
    if survey.is_weighted and survey.targets != customer_records {
      <button class="small" on.click={survey.show(:weighting)}>
        <Icon name={icons.scale}/>"Custom targets"
      </button>
    }
    if survey.cut.is_everyone() { <span class="muted">"Everyone who replied"</span> }
    for question in survey.cut.questions() {
      part = survey.cut.describe_part(question)
      <button
        class="small picked"
        aria-label="Remove {part}"
        on.click={survey.set_cut(survey.cut.without(question))}
      >
        {part}<Icon name={icons.x}/>
      </button>
    }
    if not survey.cut.is_everyone() {
      <button class="small ghost" on.click={survey.set_cut(Cut {})}>"Show everyone"</button>
    }
  </div>
}
