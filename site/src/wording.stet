// The sentence for each of the reasons in rules/reasons.stet.
import ./rules/cut { SplitCounts }
import ./rules/estimate { least_effective_count }
import ./rules/reasons { CardReason, FindingsReason }
import ./rules/tally { Tally }

// The whole sample needs no excuse for having nobody to be compared with.
pub fn on_card(reason: CardReason?) -> Text? {
  claim (result is none) == (reason is none or reason == :whole_sample)

  match try reason {
    :nobody => "Nobody is in this group."
    :none_asked => "None of these people were asked this."
    :all_skipped => "Everyone here who was asked this skipped it."
    :whole_sample => none
    :no_others_asked => unmarked("Nobody else was asked")
    :no_others => unmarked("Nobody else answered every clicked question")
    :no_others_answered => unmarked("Nobody else answered both this and every clicked question")
    :small_whole_sample | :small_group => unmarked("Effective sample under {least_effective_count}")
    :small_others => unmarked("Their effective sample is under {least_effective_count}")
  }
}

fn unmarked(cause: Str) -> Text { "{cause}, so nothing is marked." }

pub fn under_figures(reason: CardReason?) -> Text? {
  claim (result is not none) == (reason is some(given) and given.is_under_figures)
  claim result is none or result == on_card(reason)

  if (try reason).is_under_figures { on_card(reason) } else { none }
}

pub fn in_findings(reason: FindingsReason, group: Tally, split_counts: SplitCounts) -> Text {
  // Those who are left out are outside the group too, and there may be plenty of them.
  other_side = if split_counts.left_out() == 0 { "outside it" } else { "among everyone else" }
  match reason {
    :no_clear_gap => "No clear difference can be shown."
    :nobody => "Nobody gave all of these answers. Try taking one away."
    :whole_sample => "That's everyone, so there's nobody to compare them with."
    :no_others =>
      "Nobody else answered every clicked question, so there's nobody to compare them with."
    :small_group => "This group has an effective sample of only {group.effective_count()}. "
      + "It takes {least_effective_count} before a difference is marked."
    :small_bases => "Nothing was tested, since no question has an effective sample of "
      + "{least_effective_count} both in this group and {other_side}."
  }
}
