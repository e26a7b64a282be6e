// Who is in the cut, and how much they count for.
import ../format
import ../rules/estimate { margin_at_half }
import ../rules/share { Share }
import ../survey
import ./crowd { Crowd }

pub view GroupPanel() {
  (group, everyone) = (survey.group, survey.everyone)

  <section class="panel group" aria-label="This group">
    <Crowd people={survey.sample_in_use} cut={survey.cut}/>
    <dl>
      <div>
        <dt class="note">"of the replies"</dt>
        <dd>{format.whole_percent(Share { part: group.count, whole: everyone.count })}</dd>
      </div>
      <div>
        <dt class="note">"of the weight"</dt>
        <dd>{format.whole_percent(Share { part: group.weight, whole: everyone.weight })}</dd>
      </div>
      <div>
        <dt class="note">"margin at 50%"</dt>
        <dd>
          {margin_at_half(group, survey.confidence).map(format.plus_or_minus) else format.dash}
        </dd>
      </div>
    </dl>
  </section>
}
