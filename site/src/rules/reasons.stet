// Why a card has no marks, or a group has no findings. Each list of reasons is in order, and the
// first that applies is the one given. wording.stet puts them into sentences.
import ./cut { Cut, SplitCounts }
import ./estimate { is_large_enough }
import ./person { Person }
import ./summary { Summary }
import ./tally { Tally }

// Figures gives each row a verdict only if both sides have a base. Otherwise it repeats the card's
// reason, unless the card shows the whole sample.
pub table CardReason | has_both_bases: Bool | is_under_figures: Bool {
  // The group's base is empty.
  nobody             | false                | true
  none_asked         | false                | true
  all_skipped        | false                | true
  // Everyone else's base is empty.
  small_whole_sample | false                | false
  whole_sample       | false                | false
  no_others_asked    | false                | true
  no_others          | false                | true
  no_others_answered | false                | true
  // One side's effective sample is too small.
  small_group        | true                 | false
  small_others       | true                 | false
}

// It's none if the card's answers were tested, whatever the tests found.
pub fn card_reason(summary: Summary, sample: [Person]) -> CardReason? {
  spec ours = summary.group.base
  spec theirs = summary.others.base
  claim (result is none) == (ours.effective_count() >= 30 and theirs.effective_count() >= 30)
  claim (result is some(reason) and not reason.has_both_bases)
    == (ours.count == 0 or theirs.count == 0)

  claim (result is some(reason) and reason.is_under_figures)
    == (ours.count == 0
      or (theirs.count == 0 and summary.split_counts.group != summary.split_counts.total()))

  (group, others) = (summary.group, summary.others)
  if group.base.count == 0 {
    if group.people() == 0 { return :nobody }
    return if group.not_asked == group.people() { :none_asked } else { :all_skipped }
  }

  if others.base.count == 0 {
    if summary.shows_everyone() {
      return if is_large_enough(group.base) { :whole_sample } else { :small_whole_sample }
    }

    // This counts the whole sample, since someone who is left out may still have been asked.
    asked = sample.count(person => person.was_asked(summary.question))
    if asked == group.base.count + group.skipped { return :no_others_asked }
    return if others.people() == 0 { :no_others } else { :no_others_answered }
  }

  if not is_large_enough(group.base) { return :small_group }
  if not is_large_enough(others.base) { return :small_others }
  none
}

pub type FindingsReason =
  | no_clear_gap
  | nobody
  | whole_sample
  | no_others
  | small_group
  | small_bases

// Why a group has no differences to list.
pub fn findings_reason(
  summaries: [Summary],
  cut: Cut,
  group: Tally,
  split_counts: SplitCounts,
) -> FindingsReason {
  // A reader takes "no clear difference" to mean that one was looked for.
  claim (result == :no_clear_gap) == any summary in summaries {
    summary.cut == cut
      and summary.group.base.effective_count() >= 30
      and summary.others.base.effective_count() >= 30
  }

  claim match result {
    :nobody => split_counts.group == 0
    :whole_sample => split_counts.others + split_counts.not_asked + split_counts.skipped == 0
    :no_others => split_counts.others == 0 and split_counts.not_asked + split_counts.skipped != 0
    :small_group => group.effective_count() < 30
    else => true
  }

  // A larger sample wouldn't help a group that has nobody to be compared with.
  claim if split_counts.others == 0 { result != :small_group and result != :small_bases }

  compared = summaries.any(it => {
    it.cut == cut and is_large_enough(it.group.base) and is_large_enough(it.others.base)
  })

  if compared { return :no_clear_gap }
  if split_counts.group == 0 { return :nobody }
  if split_counts.group == split_counts.total() { return :whole_sample }
  if split_counts.others == 0 { return :no_others }
  if is_large_enough(group) { :small_bases } else { :small_group }
}
