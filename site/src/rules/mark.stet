// The tests between a table's columns, and the mark that each cell gets from them.
import ./crosstab { Breakdown, Column, Crosstab }
import ./estimate { Confidence, compare, is_large_enough, is_larger_share }
import ./questionnaire { Answer }

// A cell in a lettered column can have the `letters` of the columns that it's clearly above. One in
// a column that shares people can have an arrow, which is against that column's `rest`.
pub type Mark = not_tested | unclear | letters(above: List<Answer>) | up_arrow | down_arrow

spec fn Mark.has_letter_of(self, column: Column) -> Bool {
  self is :letters(above) and above.has(column.answer)
}

spec fn has_thirty(found: Breakdown) -> Bool { found.turnout.base.effective_count() >= 30 }

// Whether the column is large enough to test, and so is something that it can be compared with.
pub fn is_tested(crosstab: Crosstab, column: Column) -> Bool {
  claim result
    == (has_thirty(column.group) and match column.rest {
      some(rest) => has_thirty(rest)
      none => any other in crosstab.columns {
        other.answer != column.answer and has_thirty(other.group)
      }
    })

  if not is_large_enough(column.group.turnout.base) { return false }
  if column.rest is some(rest) { return is_large_enough(rest.turnout.base) }
  crosstab.columns.any(
    other => other.answer != column.answer and is_large_enough(other.group.turnout.base)
  )
}

pub fn mark_cell(crosstab: Crosstab, column: Column, row: Int, confidence: Confidence) -> Mark {
  spec cell = column.group.rows[row]
  claim if column.rest is some(rest) {
    verdict = compare(cell, rest.rows[row], confidence)
    match result {
      :not_tested => verdict == :too_few
      :unclear => verdict == :unclear
      :letters(_) => false
      :up_arrow => verdict == :higher
      :down_arrow => verdict == :lower
    }
  }

  claim if column.rest is none and result != :not_tested {
    lower = crosstab.columns
      .filter(
        it => it.answer != column.answer
          and compare(cell, it.group.rows[row], confidence) == :higher
      )
      .map(it => it.answer)
    if lower.is_empty() { result == :unclear } else { result is :letters(above) and above == lower }
  }

  // A cell that wasn't tested never passes for one with no clear difference.
  claim (result == :not_tested) == not is_tested(crosstab, column)

  // No mark rests on a small sample, on either side, or points the wrong way.
  claim if result is :letters(_) | :up_arrow | :down_arrow { has_thirty(column.group) }
  claim if result == :up_arrow {
    column.rest is some(rest) and has_thirty(rest) and is_larger_share(cell, rest.rows[row])
  }

  claim if result == :down_arrow {
    column.rest is some(rest) and has_thirty(rest) and is_larger_share(rest.rows[row], cell)
  }

  claim every other in crosstab.columns {
    if result.has_letter_of(other) {
      has_thirty(other.group) and is_larger_share(cell, other.group.rows[row])
    }
  }

  ours = column.group.rows[row]
  if column.rest is some(rest) {
    return match compare(ours, rest.rows[row], confidence) {
      :too_few => :not_tested
      :unclear => :unclear
      :higher => :up_arrow
      :lower => :down_arrow
    }
  }

  if not is_tested(crosstab, column) { return :not_tested }
  beaten = crosstab.columns.filter(other => {
    other.answer != column.answer and compare(ours, other.group.rows[row], confidence) == :higher
  })

  if beaten.is_empty() { :unclear } else { :letters(beaten.map(other => other.answer)) }
}

pub proof fn no_two_columns_are_above_each_other(
  crosstab: Crosstab,
  first: Column,
  second: Column,
  row: Int,
  confidence: Confidence,
) {
  require crosstab.columns.has(first) and crosstab.columns.has(second)
  require mark_cell(crosstab, first, row, confidence) returns _
  require mark_cell(crosstab, second, row, confidence) returns _
  claim not (mark_cell(crosstab, first, row, confidence).has_letter_of(second)
    and mark_cell(crosstab, second, row, confidence).has_letter_of(first))
}
