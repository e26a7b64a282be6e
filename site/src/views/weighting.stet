// Where the weights come from, and what they cost.
import ../rules/targets { customer_records }
import ../survey
import ./replay { Replay }

pub view Weighting() {
  <Replay respondents={survey.respondents} raking={survey.raked} targets={customer_records}/>
}
