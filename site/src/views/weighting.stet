// Where the weights come from, and what they cost.
import ../survey
import ./replay { Replay }
import ./targets_form { TargetsForm }
import ./weights_panel { WeightsPanel }

pub view Weighting() {
  <div class="weighting">
    <Replay
      key={survey.targets.percents()}
      unweighted={survey.unweighted_sample}
      raking={survey.raked}
      targets={survey.targets}
    />
    <div class="pair"><TargetsForm/><WeightsPanel/></div>
  </div>
}
