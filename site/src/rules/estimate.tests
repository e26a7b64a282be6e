import ./person { Person }
import ./samples { alike }
import ./tally { tally }

fn buyers_among(people: [Person]) -> Proportion {
  Proportion {
    part: tally(people, person => person.chose(:would_buy)),
    base: tally(people, _ => true),
  }
}

fn out_of(buyers: Size, all: Size) -> Proportion {
  buyers_among(alike(buyers, [:would_buy]) + alike(all - buyers, [:might_buy]))
}

// These are the worked examples in Newcombe's "Two-sided confidence intervals for the single
// proportion" (1998).
test "intervals match the published ones" {
  (part, base, low, high) = each(
    (81, 263, 0.2553, 0.3662),
    (15, 148, 0.0624, 0.1605),
    (0, 20, 0.0, 0.1611),
    (1, 29, 0.0061, 0.1718),
  )
  found = out_of(part, base).estimate(:usual) else panic("the base isn't empty")
  expect found.low.is_near(low, 0.00005) and found.high.is_near(high, 0.00005)
}

test "a unanimous answer still has a margin" {
  expect interval(each(0.0, 1.0), 20.0, :usual).margin().is_near(0.1611, 0.00005)
}

expect out_of(0, 0).estimate(:usual) is none

test "uneven weights widen the margin to that of the effective sample" {
  // These 100 people have an effective size of 160² / (80 + 20 × 16) = 64.
  uneven = buyers_among(alike(80, [:would_buy]) + alike(20, [:might_buy], weight: 40_000))
  expect uneven.estimate(:usual) == out_of(32, 64).estimate(:usual)
  expect uneven.unweighted_share()?.to_float() == 0.8
}

test "a gap is marked only once it is beyond chance" {
  expect compare(out_of(63, 100), out_of(50, 100), :usual) == :unclear
  expect compare(out_of(64, 100), out_of(50, 100), :usual) == :higher
  expect compare(out_of(50, 100), out_of(64, 100), :usual) == :lower
  expect compare(out_of(63, 100), out_of(50, 100), :loose) == :higher
  expect compare(out_of(64, 100), out_of(50, 100), :strict) == :unclear
}

test "a mark follows the weighted shares, even when the raw ones lean the other way" {
  // The buyers are 25% of the people, and 75% of the weight.
  group = buyers_among(alike(100, [:would_buy], weight: 90_000) + alike(300, [:might_buy]))
  expect compare(group, out_of(200, 400), :usual) == :higher
  expect compare(out_of(200, 400), group, :usual) == :lower
}

test "even the widest gap needs 30 people on each side" {
  expect compare(out_of(30, 30), out_of(0, 30), :usual) == :higher
  expect compare(out_of(29, 29), out_of(0, 500), :usual) == :too_few
  expect compare(out_of(500, 500), out_of(0, 29), :usual) == :too_few
}

test "many people are too few when one of them outweighs the rest" {
  lopsided = buyers_among(alike(99, [:would_buy]) + alike(1, [:would_buy], weight: 300_000))
  expect compare(lopsided, out_of(0, 500), :usual) == :too_few
}

test "an interval holds its share, and a smaller sample never has a narrower one" (
  part: u8,
  rest: u8,
  confidence: Confidence,
) {
  size = F64(part) + F64(rest) + 1.0
  found = interval(F64(part) / size, size, confidence)
  expect 0.0 <= found.low <= found.share <= found.high <= 1.0
  expect interval(found.share, size * 0.9, confidence).margin() > found.margin()
}

// One side of a comparison, where the buyers have one weight and the rest have another.
type SideCount = Int where 0 <= it <= 150
type Multiple = Int where 1 <= it <= 5
data Side { buyers: SideCount, rest: SideCount, buyer_weight: Multiple, rest_weight: Multiple }

fn Side.proportion(self) -> Proportion {
  buyers_among(
    alike(@buyers, [:would_buy], weight: @buyer_weight * 3_000)
      + alike(@rest, [:might_buy], weight: @rest_weight * 3_000)
  )
}

// The functions from here on are a slow model, which shares no code with the rules.
fn Side.whole(self) -> Int { @buyers * @buyer_weight + @rest * @rest_weight }

fn Side.plain_size(self) -> F64 {
  if @whole() == 0 { return 0.0 }
  F64(@whole().pow(2)) / F64(@buyers * @buyer_weight.pow(2) + @rest * @rest_weight.pow(2))
}

// Wilson's interval is every true share that's within z standard errors of the one that was seen.
// This searches for its end on the way to `limit`, where the rules solve for it.
fn search_for_end(seen: F64, size: F64, z: F64, limit: F64) -> F64 {
  var inside = seen, outside = limit
  for _ in 0..50 {
    truth = (inside + outside) / 2.0
    error = (truth * (1.0 - truth) / size).sqrt()
    if (seen - truth).abs() <= z * error { inside = truth } else { outside = truth }
  }

  inside
}

fn Side.plain_estimate(self, z: F64) -> Estimate {
  share = F64(@buyers * @buyer_weight) / F64(@whole())

  // The share's variance is the sum of the squares of each person's pull on it.
  pulls = List.filled(@buyers, F64(@buyer_weight) * (1.0 - share) / F64(@whole()))
    + List.filled(@rest, F64(@rest_weight) * share / F64(@whole()))
  variance = pulls.sum(pull => pull * pull)
  var size = @plain_size()
  if variance > share * (1.0 - share) / size { size = share * (1.0 - share) / variance }

  Estimate {
    share,
    low: search_for_end(share, size, z, 0.0),
    high: search_for_end(share, size, z, 1.0),
  }
}

// A difference is marked if Newcombe's interval for it leaves out zero.
fn plain_verdict(group: Side, others: Side, z: F64) -> Verdict {
  if group.plain_size() < 30.0 or others.plain_size() < 30.0 { return :too_few }
  (ours, theirs) = (group.plain_estimate(z), others.plain_estimate(z))
  gap = ours.share - theirs.share
  least = gap - (ours.share - ours.low).hypot(theirs.high - theirs.share)
  most = gap + (ours.high - ours.share).hypot(theirs.share - theirs.low)
  if least > 0.0 { :higher } else if most < 0.0 { :lower } else { :unclear }
}

const levels: List<(Confidence, F64)> = [
  (:loose, 1.644854), (:usual, 1.959964), (:strict, 2.575829),
]

test "weighted intervals and margins agree with the model" (side: Side) {
  for (confidence, z) in levels {
    estimate = side.proportion().estimate(confidence)
    expect (estimate is none) == (side.whole() == 0)
    found = estimate else continue
    plain = side.plain_estimate(z)
    expect found.share == plain.share
    expect found.low.is_near(plain.low, 1e-9) and found.high.is_near(plain.high, 1e-9)
    expect found.margin().is_near(max(plain.share - plain.low, plain.high - plain.share), 1e-9)
  }
}

test "marks agree with the model" (group: Side, others: Side) {
  for (confidence, z) in levels {
    expect compare(group.proportion(), others.proportion(), confidence)
      == plain_verdict(group, others, z)
  }
}

test "a mark comes and goes at the same buyer as in the model" {
  (confidence, z) = each(levels)
  others = Side { buyers: 20, rest: 100, buyer_weight: 3, rest_weight: 1 }
  var seen = Set<Verdict>()
  for size in [40, 150] {
    for buyers in 0..=size {
      group = Side { buyers, rest: size - buyers, buyer_weight: 1, rest_weight: 4 }
      verdict = compare(group.proportion(), others.proportion(), confidence)
      expect verdict == plain_verdict(group, others, z)
      seen.add(verdict)
    }
  }

  expect seen.size == Verdict.all.size
}

test "uneven weights always widen the margin of a share, and even ones leave it alone" (
  side: Side,
) {
  found = side.proportion().estimate(:usual) else return
  unweighted = interval(found.share, F64(side.buyers + side.rest), :usual)
  if side.buyers == 0 or side.rest == 0 or side.buyer_weight == side.rest_weight {
    expect found.margin().is_near(unweighted.margin(), 1e-12)
  } else {
    expect found.margin() > unweighted.margin()
  }
}

// A survey of 150 people, each of whom has the same chance of being a buyer. With under a tenth on
// either side, there are so few results that even an unweighted interval's coverage jumps about.
type Chance = Int where 10 <= it <= 90
data Design { percent_buying: Chance, buyer_weight: Multiple, rest_weight: Multiple }

// Every result that the survey could have, with its probability.
fn Design.results(self) -> List<(Proportion, F64)> {
  buying = F64(@percent_buying) / 100.0
  var results = List<(Proportion, F64)>(), chance = (1.0 - buying).pow(150.0)
  for buyers in 0..=150 {
    side = Side {
      buyers,
      rest: 150 - buyers,
      buyer_weight: @buyer_weight,
      rest_weight: @rest_weight,
    }

    results.push((side.proportion(), chance))
    chance *= F64(150 - buyers) / F64(buyers + 1) * buying / (1.0 - buying)
  }

  results
}

// These two tests use no formula for a margin, so they can tell when the formula is the wrong one.
test "a 95% interval covers the truth that often, whoever has the heavier weight" (design: Design) {
  buying = design.percent_buying * design.buyer_weight
  truth = F64(buying) / F64(buying + (100 - design.percent_buying) * design.rest_weight)
  var covered = 0.0
  for (seen, chance) in design.results() {
    if seen.estimate(:usual) is some(found) and found.low <= truth <= found.high {
      covered += chance
    }
  }

  expect covered >= 0.935
}

test "two groups that don't differ get a mark at most about one time in twenty" (design: Design) {
  likely = design.results().filter(result => result.1 > 1e-6)
  var marked = 0.0
  for (group, ours) in likely {
    for (others, theirs) in likely {
      if compare(group, others, :usual).is_marked { marked += ours * theirs }
    }
  }

  expect marked <= 0.06
}
