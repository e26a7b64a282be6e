// The few figures that are most worth a look, with at most one from each question.
import ./cut { Cut }
import ./estimate { Verdict }
import ./questionnaire { Answer }
import ./summary { Row, Summary }
import ./targets { weighting_questions }

// An answer's share, and the other share that it stands out from.
pub data Finding { key answer: Answer, share: F64, against: F64, verdict: Verdict }

fn Finding.gap(self) -> F64 { (@share - @against).abs() }

// The widest gaps between a group and everyone else, among those that are marked.
pub fn differences(summaries: [Summary], cut: Cut) -> List<Finding> {
  // The questions that make up the cut are summarized for a wider group than this one.
  widest(summaries.filter(summary => summary.cut == cut), row => {
    if not row.verdict.is_marked { return none }
    finding(row, try row.others.share())
  })
}

// The answers that weighting moves furthest, apart from the ones that it sets.
pub fn shifts(summaries: [Summary]) -> List<Finding> {
  widest(summaries, row => {
    if weighting_questions.has(row.answer.question) { return none }
    finding(row, try row.group.unweighted_share())
  })
}

fn finding(row: Row, against: F64) -> Finding? {
  Finding { answer: row.answer, share: try row.group.share(), against, verdict: row.verdict }
}

fn widest(summaries: [Summary], find: fn(Row) -> Finding?) -> List<Finding> {
  summaries
    .filter_map(summary => summary.rows.filter_map(find).max_by(found => found.gap()))
    .sorted_by(found => -found.gap())
}
