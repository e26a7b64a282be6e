// The known shares, which a reader can change to see how much the results depend on them.
import ../rules/questionnaire { Question }
import ../rules/targets {
  Percent, Targets, customer_records, weighting_answers, weighting_questions,
}
import ../survey

// It's outside the view, so that what has been typed outlasts a look at another section.
var typed = entries_for(survey.targets)

// The targets can also change by Back or Forward.
task follow_targets {
  restart on survey.targets

  @typed = entries_for(survey.targets)
}

pub view TargetsForm() {
  live entered = Targets.from_percents(@typed.filter_map(entry => entry.map(it => Int(it))))

  fn restore() {
    @typed = entries_for(customer_records)
    survey.set_targets(customer_records)
  }

  <form
    class="panel targets"
    on.submit={if @entered is some(entered) { survey.set_targets(entered) }}
  >
    <div>
      <h2>"The known shares"</h2>
      <p class="note">
        "They start as the cinema's customer records. Change them, and every result follows."
      </p>
    </div>
    for question in weighting_questions { <Shares question={question} entries={edit @typed}/> }
    <div class="row">
      <button class="primary" disabled={@entered is none or @entered == survey.targets}>
        "Rake again"
      </button>
      <button
        type="button"
        class="ghost"
        disabled={@entered == customer_records and survey.targets == customer_records}
        on.click={restore()}
      >
        "Restore the records"
      </button>
    </div>
  </form>
}

fn entries_for(known: Targets) -> List<Percent?> { known.all.map(target => some(target.percent)) }

view Shares(question: Question, edit entries: List<Percent?>) {
  problem = problem_with(@entries, question)

  <fieldset id="targets-{question.name}">
    <legend class="eyebrow">"{question.topic}, in percent"</legend>
    <div class="entries">
      for index, answer in weighting_answers if answer.question == question key answer {
        <label>{answer.label} <input inputmode="numeric" value={edit @entries[index]}/></label>
      }
    </div>
    <p class="note" class.problem={problem is not none} role="status">
      {problem else "These add up to 100%."}
    </p>
  </fieldset>
}

fn problem_with(entries: [Percent?], question: Question) -> Text? {
  var total = 0
  for index, answer in weighting_answers {
    if answer.question != question { continue }
    total += entries[index] else return "Each needs a whole number from 1 to 99."
  }

  if total == 100 { none } else { "These add up to {total}%, and have to make 100%." }
}
