import ./cut { Cut }
import ./raking { rake }
import ./summary { summarize }
import ./targets { Targets }

test "every form is filled in as the questionnaire allows" {
  for person in survey() {
    expect person.ticks.all(answer => person.chose(answer))
    expect weighting_questions.all(question => person.outcome(question) == :answered)
    for question in Question.all {
      expect question.kind == :several_answers or person.answers_to(question).size <= 1
    }
  }
}

test "far too many older customers answered" {
  // They are 19% of customers, which would be 228 of 1,200.
  expect survey().count(person => person.chose(:from_60)) > 2 * 228
}

fn true_share(answer: Answer, cut: Cut) -> F64 {
  var rng = random.new(0)
  customers = List.filled_by(20_000, id => fill_in_form(invite(id, edit rng), edit rng))
  base = customers.filter(it => cut.includes(it) and it.outcome(answer.question) == :answered)
  F64(base.count(customer => customer.chose(answer))) / F64(base.size)
}

fn margin_covers(truth: F64, people: [Person], answer: Answer, cut: Cut) -> Bool {
  rows = summarize(people, cut, answer.question, :usual).rows
  row = rows.first_where(it => it.choice == :single(answer)) else panic("every answer has a row")
  row.group.estimate(:usual) is some(found) and found.low <= truth <= found.high
}

// Since the customers are invented, the right answer is known, and the whole method can be checked.
test "over 100 surveys, weighted margins cover the truth, and unweighted ones hardly ever do" {
  set_time_limit(120s)
  truth = true_share(:would_buy, Cut {})
  var weighted_hits = 0, unweighted_hits = 0
  for seed in 1..=100 {
    people = invent_respondents(500, seed)
    raking = rake(people, customer_records) else panic("it can be raked")
    if margin_covers(truth, raking.people, :would_buy, Cut {}) { weighted_hits += 1 }
    if margin_covers(truth, people, :would_buy, Cut {}) { unweighted_hits += 1 }
  }

  expect weighted_hits >= 92
  expect unweighted_hits <= 5
}

test "the margin covers the truth for the few, heavily weighted young among tea drinkers" {
  set_time_limit(120s)
  cut = Cut { answers: [:hot_drink] }
  truth = true_share(:under_30, cut)
  var hits = 0
  for seed in 1..=100 {
    raking = rake(invent_respondents(1_200, seed), customer_records) else panic("it can be raked")
    if margin_covers(truth, raking.people, :under_30, cut) { hits += 1 }
  }

  expect hits >= 90
}

// Shares of at least 1% each, with all that's left over given to one of them.
fn lopsided(count: Size, largest: Int) -> List<Int> {
  List.filled_by(count, index => if index == largest { 101 - count } else { 1 })
}

test "the survey can be raked even to the most lopsided targets that a reader can enter" {
  percents = lopsided(4, each(0..4)) + lopsided(5, each(0..5))
  extreme = Targets.from_percents(percents) else panic("they add up")
  expect rake(survey(), extreme) is some(raking) and raking.steps.size <= 10
}

// Shares of at least 1% each that make 100%, one for each draw and one for what's left.
fn shares_from(draws: [u8]) -> List<Int> {
  var shares = List<Int>(), spare = 99 - draws.size
  for draw in draws {
    extra = Int(draw) % (spare + 1)
    shares.push(1 + extra)
    spare -= extra
  }

  shares + [1 + spare]
}

// The page has nothing to show if raking gives up.
test "the survey can be raked to any targets in between" (ages: [u8; 3], regions: [u8; 4]) {
  set_time_limit(120s)
  entered =
    Targets.from_percents(shares_from(ages) + shares_from(regions)) else panic("they add up")
  expect rake(survey(), entered) is not none
}
