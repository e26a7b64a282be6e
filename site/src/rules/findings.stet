// The few figures that are most worth a look, with at most one from each question.
import ./cut { Cut }
import ./estimate { points_the_right_way }
import ./questionnaire { Answer }
import ./share { Share }
import ./summary { Row, Summary }
import ./targets { weighting_questions }

// A row from one of the cards, with its share and the other share that it stands out from.
pub data Finding { answer: Answer, row: Row, share: Share, against: Share }

fn Finding.gap(self) -> F64 { (@share.to_float() - @against.to_float()).abs() }

// The widest gaps between a group and everyone else, among those that are marked.
pub fn differences(summaries: [Summary], cut: Cut) -> List<Finding> {
  claim every found in result {
    found.row.group.base.effective_count() >= 30 and found.row.others.base.effective_count() >= 30
  }

  claim every found in result {
    found.row.verdict.is_marked
      and points_the_right_way(found.row.verdict, found.row.group, found.row.others)
  }

  // Each is a row of a card that shows this very group, with that row's own shares.
  claim every found in result {
    any summary in summaries { summary.cut == cut and summary.rows.has(found.row) }
  }

  claim every found in result {
    identical(some(found.share), found.row.group.share())
      and identical(some(found.against), found.row.others.share())
  }

  claim every found in result { found.row.choice == :single(found.answer) }

  // The page says that there's no clear difference only if no answer on those cards has a mark.
  claim if result.is_empty() {
    every summary in summaries {
      summary.cut != cut
        or every row in summary.rows { row.choice is not :single(_) or not row.verdict.is_marked }
    }
  }

  // The questions that make up the cut are summarized for a wider group than this one.
  widest(summaries.filter(summary => summary.cut == cut), row => {
    if not row.verdict.is_marked { return none }
    finding(row, try row.others.share())
  })
}

// The answers that weighting moves furthest, apart from the ones that it sets.
pub fn shifts(summaries: [Summary]) -> List<Finding> {
  claim every found in result { found.row.choice == :single(found.answer) }
  claim every found in result {
    any summary in summaries { summary.rows.has(found.row) }
  }

  claim every found in result {
    identical(some(found.share), found.row.group.share())
      and identical(some(found.against), found.row.group.unweighted_share())
  }

  claim if result.is_empty() {
    every summary in summaries {
      every row in summary.rows {
        row.choice is not :single(_)
          or row.choice.question() is :age | :region
          or row.group.base.count == 0
      }
    }
  }

  widest(summaries, row => {
    if weighting_questions.has(row.choice.question()) { return none }
    finding(row, try row.group.unweighted_share())
  })
}

// Both lists are of single answers, so a combined row is never a finding.
fn finding(row: Row, against: Share) -> Finding? {
  :single(answer) = row.choice else return none
  Finding { answer, row, share: try row.group.share(), against }
}

fn widest(summaries: [Summary], find: fn(Row) -> Finding?) -> List<Finding> {
  summaries
    .filter_map(summary => summary.rows.filter_map(find).max_by(found => found.gap()))
    .sorted_by(found => -found.gap())
}
