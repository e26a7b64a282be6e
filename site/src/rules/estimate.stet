// Shares with their margins of error, and whether two of them clearly differ.
import ./share { Share }
import ./tally { Tally }

// The usual rule of thumb for the smallest sample on which a difference is worth testing.
pub const least_effective_count = 30

pub table Confidence | percent: Int | z: F64 {
  loose              | 90           | 1.644854
  usual              | 95           | 1.959964
  strict             | 99           | 2.575829
}

// A share from 0 to 1, and the interval in which the true share probably lies.
pub data Estimate { share: F64, low: F64, high: F64 }

// An interval leans toward a half, so the margin is its longer arm, which understates neither.
pub fn Estimate.margin(self) -> F64 { max(@share - @low, @high - @share) }

// Wilson's interval. Unlike the textbook one, it doesn't shrink to nothing at 0% or 100%.
pub fn interval(share: F64, size: F64, confidence: Confidence) -> Estimate {
  pull = confidence.z * confidence.z / size
  middle = (share + pull / 2.0) / (1.0 + pull)
  arm = (pull * share * (1.0 - share) + pull * pull / 4.0).sqrt() / (1.0 + pull)

  // At 0% and 100%, rounding could otherwise leave an end just on the wrong side.
  Estimate { share, low: (middle - arm).clamp(0.0, share), high: (middle + arm).clamp(share, 1.0) }
}

// The one margin that is usually quoted for a whole sample.
pub fn margin_at_half(base: Tally, confidence: Confidence) -> F64? {
  if base.count == 0 { return none }
  interval(0.5, base.effective_size(), confidence).margin()
}

// The people who chose an answer, out of the people in its base.
pub data Proportion { part: Tally, base: Tally }

pub fn Proportion.estimate(self, confidence: Confidence) -> Estimate? {
  claim (result is none) == (@base.count == 0)
  claim if result is some(found) { identical(some(found.share), @share()?.to_float()) }

  interval((try @share()).to_float(), @effective_size(), confidence)
}

// How many people of equal weight would give this share as precisely. Kish's size for the base
// takes it that weights have nothing to do with answers. But a rare answer from heavily weighted
// people is shakier than that, so the share's own variance is used wherever it's the larger.
fn Proportion.effective_size(self) -> F64 {
  // It's put this way round since a part that's larger than its base would give NaN.
  claim not (result > @base.effective_size())

  if @part.count == 0 or @part.count == @base.count { return @base.effective_size() }
  odds = F64(@part.weight) / F64(@base.weight - @part.weight)
  spread = F64(@part.squares) / odds + F64(@base.squares - @part.squares) * odds
  min(@base.effective_size(), F64(@base.weight) * F64(@base.weight) / spread)
}

pub fn Proportion.share(self) -> Share? {
  claim (result is none) == (@base.count == 0)
  claim if result is some(share) { share.part == @part.weight and share.whole == @base.weight }

  if @base.count == 0 { return none }
  Share { part: @part.weight, whole: @base.weight }
}

pub fn Proportion.unweighted_share(self) -> Share? {
  claim (result is none) == (@base.count == 0)
  claim if result is some(share) { share.part == @part.count and share.whole == @base.count }

  if @base.count == 0 { return none }
  Share { part: @part.count, whole: @base.count }
}

pub table Verdict | is_marked: Bool | label: Str {
  higher          | true            | "Clearly higher"
  lower           | true            | "Clearly lower"
  unclear         | false           | "No clear difference"
  too_few         | false           | "Too few to compare"
}

pub fn is_large_enough(base: Tally) -> Bool { base.effective_count() >= least_effective_count }

// Compares the two weighted shares exactly, by multiplying out their bases.
pub spec fn is_larger_share(larger: Proportion, smaller: Proportion) -> Bool {
  larger.part.weight * smaller.base.weight > smaller.part.weight * larger.base.weight
}

pub spec fn points_the_right_way(verdict: Verdict, group: Proportion, others: Proportion) -> Bool {
  match verdict {
    :higher => is_larger_share(group, others)
    :lower => is_larger_share(others, group)
    else => not verdict.is_marked
  }
}

// Newcombe's test, which asks whether the gap is wider than the two arms that face each other,
// combined as independent errors are. The two bases must have nobody in common.
pub fn compare(group: Proportion, others: Proportion, confidence: Confidence) -> Verdict {
  claim (result == :too_few)
    == (group.base.effective_count() < 30 or others.base.effective_count() < 30)

  // No choice of weights can get a mark out of a handful of people.
  claim if result.is_marked { group.base.count >= 30 and others.base.count >= 30 }

  claim points_the_right_way(result, group, others)

  ours = group.estimate(confidence) else return :too_few
  theirs = others.estimate(confidence) else return :too_few
  if not (is_large_enough(group.base) and is_large_enough(others.base)) { return :too_few }

  // Whole numbers decide which share is ahead, so that no rounding can turn a mark round.
  lead = group.part.weight * others.base.weight - others.part.weight * group.base.weight
  if lead > 0 and is_clearly_above(ours, theirs) { return :higher }
  if lead < 0 and is_clearly_above(theirs, ours) { return :lower }
  :unclear
}

fn is_clearly_above(upper: Estimate, lower: Estimate) -> Bool {
  upper.share - lower.share > (upper.share - upper.low).hypot(lower.high - lower.share)
}
