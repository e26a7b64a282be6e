// Every question's card.
import ../survey
import ./answer_row { Legend }
import ./question_card { QuestionCard }

pub view Results() {
  <div class="questions">
    <Legend/>
    <div class="cards">
      for summary in survey.summaries { <QuestionCard summary={summary}/> }
    </div>
  </div>
}
