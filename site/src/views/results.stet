// Every question's card, beside a picture of the group that they show.
import ../survey
import ./answer_row { Legend }
import ./findings_panel { FindingsPanel }
import ./group_panel { GroupPanel }
import ./question_card { QuestionCard }
import ./steady

pub view Results() {
  <div class="results" style.padding-bottom="{steady.room_below}px">
    <aside><GroupPanel/><FindingsPanel/></aside>
    <div class="questions">
      <Legend/>
      <div class="cards" style.padding-top="{steady.room_above}px">
        for summary in survey.summaries { <QuestionCard summary={summary}/> }
      </div>
    </div>
  </div>
}
