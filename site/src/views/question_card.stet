// One question: who was asked it, what they said, and the base that the shares are taken from.
import icons { Icon }
import ../rules/estimate { is_large_enough }
import ../rules/reasons { CardReason, card_reason }
import ../rules/summary { Summary, Turnout }
import ../survey
import ../wording
import ./answer_row { AnswerRow }
import ./figures_dialog { FiguresDialog }
import ./overlap_note { OverlapNote }
import ./question_title { QuestionTitle }

pub view QuestionCard(summary: Summary) {
  var shows_figures = false

  question = summary.question
  reason = card_reason(summary, survey.sample_in_use)

  <section class="panel question" id="question-{question.name}">
    <header>
      <QuestionTitle question={question}/>
      <button
        class="small ghost"
        aria-label="Figures for {question.topic}"
        on.click={@shows_figures = true}
      >
        <Icon name={icons.sheet}/>"Figures"
      </button>
    </header>
    <div class="note column-names" aria-hidden="true">
      <span></span>
      <span>"Share"</span>
      <span>"Margin"</span>
      <span>"People"</span>
    </div>
    <div class="answers" class.shaky={not is_large_enough(summary.group.base)}>
      for index, row in summary.rows key index {
        <AnswerRow
          row={row}
          measure={survey.yardstick.measure(row.group, question, summary.group)}
        />
      }
    </div>
    <OverlapNote choices={summary.choices()}/>
    <Caveats summary={summary} reason={reason}/>
    <Base turnout={summary.group}/>
  </section>
  if @shows_figures {
    <FiguresDialog summary={summary} reason={reason} on.close={@shows_figures = false}/>
  }
}

view Caveats(summary: Summary, reason: CardReason?) {
  <div class="note caveats">
    if summary.cut != survey.cut {
      <p class="scope">"{summary.cut.describe()}. A question isn't cut by its own answers."</p>
    }
    if summary.others.base.count > 0 {
      <p class="compared">
        "Compared with {summary.others.base.count.with_noun("other")} who answered."
      </p>
    }
    if wording.on_card(reason) is some(words) { <p class="warning">{words}</p> }
  </div>
}

view Base(turnout: Turnout) {
  base = turnout.base

  <footer>
    <div class="base-strip" aria-hidden="true">
      <span class="answered" style.flex-grow={base.count}></span>
      <span class="skipped" style.flex-grow={turnout.skipped}></span>
      <span class="not-asked" style.flex-grow={turnout.not_asked}></span>
    </div>
    <ul class="note base">
      <li>
        <i class="answered"></i>
        <strong>"Base: {base.count.with_commas()} answered"</strong>
        " (effective {base.effective_count().with_commas()})"
      </li>
      if turnout.skipped > 0 {
        <li><i class="skipped"></i>"{turnout.skipped.with_commas()} skipped"</li>
      }
      if turnout.not_asked > 0 {
        <li><i class="not-asked"></i>"{turnout.not_asked.with_commas()} not asked"</li>
      }
    </ul>
  </footer>
}
