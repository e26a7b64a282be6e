// Every question's card, beside a picture of the group that they show.
import ../survey
import ./answer_row { Legend }
import ./findings_panel { FindingsPanel }
import ./group_panel { GroupPanel }
import ./question_card { QuestionCard }

pub view Results() {
  <div class="results">
    <aside><GroupPanel/><FindingsPanel/></aside>
    <div class="questions">
      <Legend/>
      <div class="cards">
        for summary in survey.summaries { <QuestionCard summary={summary}/> }
      </div>
    </div>
  </div>
}
