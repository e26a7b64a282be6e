// Every question's card.
import ../survey
import ./question_card { QuestionCard }

pub view Results() {
  <div class="cards">
    for summary in survey.summaries { <QuestionCard summary={summary}/> }
  </div>
}
