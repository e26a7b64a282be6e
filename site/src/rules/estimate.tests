import ./person { Person }
import ./samples { alike }
import ./tally { tally }

fn buyers_among(people: [Person]) -> Proportion {
  Proportion {
    part: tally(people, person => person.chose(:would_buy)),
    base: tally(people, _ => true),
  }
}

fn out_of(buyers: Size, all: Size) -> Proportion {
  buyers_among(alike(buyers, [:would_buy]) + alike(all - buyers, [:might_buy]))
}

// These are the worked examples in Newcombe's "Two-sided confidence intervals for the single
// proportion" (1998).
test "intervals match the published ones" {
  (part, base, low, high) = each(
    (81, 263, 0.2553, 0.3662),
    (15, 148, 0.0624, 0.1605),
    (0, 20, 0.0, 0.1611),
    (1, 29, 0.0061, 0.1718),
  )
  found = out_of(part, base).estimate(:usual) else panic("the base isn't empty")
  expect found.low.is_near(low, 0.00005) and found.high.is_near(high, 0.00005)
}

test "a unanimous answer still has a margin" {
  expect interval(each(0.0, 1.0), 20.0, :usual).margin().is_near(0.1611, 0.00005)
}

expect out_of(0, 0).estimate(:usual) is none

test "uneven weights widen the margin to that of the effective sample" {
  // These 100 people have an effective size of 160² / (80 + 20 × 16) = 64.
  uneven = buyers_among(alike(80, [:would_buy]) + alike(20, [:might_buy], weight: 40_000))
  expect uneven.estimate(:usual) == out_of(32, 64).estimate(:usual)
  expect uneven.unweighted_share() == 0.8
}

test "a gap is marked only once it is beyond chance" {
  expect compare(out_of(63, 100), out_of(50, 100), :usual) == :unclear
  expect compare(out_of(64, 100), out_of(50, 100), :usual) == :higher
  expect compare(out_of(50, 100), out_of(64, 100), :usual) == :lower
  expect compare(out_of(63, 100), out_of(50, 100), :loose) == :higher
  expect compare(out_of(64, 100), out_of(50, 100), :strict) == :unclear
}

test "a mark follows the weighted shares, even when the raw ones lean the other way" {
  // The buyers are 25% of the people, and 75% of the weight.
  group = buyers_among(alike(100, [:would_buy], weight: 90_000) + alike(300, [:might_buy]))
  expect compare(group, out_of(200, 400), :usual) == :higher
  expect compare(out_of(200, 400), group, :usual) == :lower
}

test "even the widest gap needs 30 people on each side" {
  expect compare(out_of(30, 30), out_of(0, 30), :usual) == :higher
  expect compare(out_of(29, 29), out_of(0, 500), :usual) == :too_few
  expect compare(out_of(500, 500), out_of(0, 29), :usual) == :too_few
}

test "many people are too few when one of them outweighs the rest" {
  lopsided = buyers_among(alike(99, [:would_buy]) + alike(1, [:would_buy], weight: 300_000))
  expect compare(lopsided, out_of(0, 500), :usual) == :too_few
}

test "an interval holds its share, and a smaller sample never has a narrower one" (
  part: u8,
  rest: u8,
  confidence: Confidence,
) {
  size = F64(part) + F64(rest) + 1.0
  found = interval(F64(part) / size, size, confidence)
  expect 0.0 <= found.low <= found.share <= found.high <= 1.0
  expect interval(found.share, size * 0.9, confidence).margin() > found.margin()
}
