// The figures for one question, for the people in a cut and for everyone else.
import ./choice { Choice, choices_for }
import ./cut { Cut, SplitCounts, sides_ignore_blanks }
import ./estimate { Confidence, Proportion, Verdict, compare, points_the_right_way }
import ./person { Person }
import ./questionnaire { Question }
import ./tally { Tally, tally }

pub type Row {
  pub readonly choice: Choice,
  pub readonly group: Proportion,
  pub readonly others: Proportion,
  pub readonly verdict: Verdict,
}
  claim (@verdict == :too_few)
    == (@group.base.effective_count() < 30 or @others.base.effective_count() < 30)
  claim if @verdict.is_marked {
    @group.base.effective_count() >= 30 and @others.base.effective_count() >= 30
  }
  claim points_the_right_way(@verdict, @group, @others)

// How many of a group answered a question, skipped it or weren't asked it. Only those who answered
// are in its base.
pub data Turnout { base: Tally, skipped: Int, not_asked: Int }

pub fn Turnout.people(self) -> Int { @base.count + @skipped + @not_asked }

pub data Summary {
  key question: Question,
  cut: Cut,
  split_counts: SplitCounts,
  group: Turnout,
  others: Turnout,
  rows: List<Row>,
}

pub fn Summary.choices(self) -> List<Choice> { @rows.map(row => row.choice) }

pub fn Summary.shows_everyone(self) -> Bool { @split_counts.group == @split_counts.total() }

spec fn adds_up(total: Tally, people: [Person]) -> Bool {
  total.count == people.size
    and total.weight == people.sum(person => person.weight)
    and total.squares == people.sum(person => person.weight * person.weight)
}

pub spec fn answerers(people: [Person], question: Question) -> [Person] {
  people.filter(person => person.outcome(question) == :answered)
}

pub spec fn is_proportion_of(found: Proportion, people: [Person], choice: Choice) -> Bool {
  adds_up(found.part, people.filter(person => choice.is_made_by(person)))
    and adds_up(found.base, answerers(people, choice.question()))
}

pub spec fn is_turnout_of(found: Turnout, people: [Person], question: Question) -> Bool {
  adds_up(found.base, answerers(people, question))
    and found.skipped == people.count(person => person.outcome(question) == :skipped)
    and found.not_asked == people.count(person => person.outcome(question) == :not_asked)
    and found.base.count + found.skipped == people.count(person => person.was_asked(question))
    and found.base.count + found.skipped + found.not_asked == people.size
}

pub fn turnout(people: [Person], question: Question) -> Turnout {
  claim is_turnout_of(result, people, question)

  Turnout {
    base: tally(people, person => person.outcome(question) == :answered),
    skipped: people.count(person => person.outcome(question) == :skipped),
    not_asked: people.count(person => person.outcome(question) == :not_asked),
  }
}

// The base is people and not ticks, even if a question takes several answers.
pub fn proportion(people: [Person], choice: Choice, base: Tally) -> Proportion {
  proved require choice.belongs_to(choice.question())
  proved require adds_up(base, answerers(people, choice.question()))
  claim is_proportion_of(result, people, choice)
  claim result.base == base

  // No row can come out at more than 100%.
  claim result.part.count <= base.count and result.part.weight <= base.weight

  // That's because whoever chose it is in the base.
  prove every person in people {
    if choice.is_made_by(person) { person.outcome(choice.question()) == :answered }
  }

  Proportion { part: tally(people, person => choice.is_made_by(person)), base }
}

// A question isn't cut by its own answers, since that would only show 100% for the one clicked.
pub fn summarize(
  people: [Person],
  clicked: Cut,
  question: Question,
  confidence: Confidence,
) -> Summary {
  spec shown = clicked.without(question)
  spec inside = people.filter(person => shown.includes(person))
  spec outside =
    people.filter(person => not shown.includes(person) and shown.is_answered_by(person))
  claim result.question == question and result.cut == shown
  claim is_turnout_of(result.group, inside, question)
  claim is_turnout_of(result.others, outside, question)
  claim result.rows.map(row => row.choice) == choices_for(question, clicked)
  claim every row in result.rows {
    is_proportion_of(row.group, inside, row.choice)
      and is_proportion_of(row.others, outside, row.choice)
  }

  claim every row in result.rows { row.verdict == compare(row.group, row.others, confidence) }

  // The split accounts for every person, by the cut's questions and not by this one.
  claim result.split_counts.group == inside.size and result.split_counts.others == outside.size
  claim result.split_counts.not_asked == people.count(person => shown.outcome(person) == :not_asked)
  claim result.split_counts.skipped == people.count(person => shown.outcome(person) == :skipped)
  claim result.split_counts.total() == people.size

  // The page compares the two cuts to tell whether a card is showing the clicked group.
  claim (result.cut == clicked) == every answer in clicked.answers { answer.question != question }

  // Such a card has no combined row, so "How they differ from the rest" passes over no mark.
  claim if result.cut == clicked {
    every row in result.rows { row.choice is :single(_) }
  }

  cut = clicked.without(question)
  split = cut.split(people)
  prove identical(split.group[..], inside)
  prove identical(split.others[..], outside)
  group = turnout(split.group, question)
  others = turnout(split.others, question)
  rows = choices_for(question, clicked).map(choice => {
    ours = proportion(split.group, choice, group.base)
    theirs = proportion(split.others, choice, others.base)
    Row { choice, group: ours, others: theirs, verdict: compare(ours, theirs, confidence) }
  })

  Summary { question, cut, split_counts: split.counts(), group, others, rows }
}

// Nobody counts on a card who left a question in its cut blank, since taking them all out of the
// sample changes no share, base or mark.
pub proof fn blanks_count_for_nothing(
  people: [Person],
  kept: [Person],
  clicked: Cut,
  question: Question,
  confidence: Confidence,
) {
  require identical(kept, people.filter(person => clicked.without(question).is_answered_by(person)))

  spec whole = summarize(people, clicked, question, confidence)
  spec trimmed = summarize(kept, clicked, question, confidence)
  claim whole.group == trimmed.group and whole.others == trimmed.others
  claim whole.rows == trimmed.rows

  sides_ignore_blanks(clicked.without(question), people)
  prove whole.rows.size == trimmed.rows.size
  prove every at in 0..whole.rows.size { whole.rows[at] == trimmed.rows[at] } by {
    prove whole.rows[at].choice == trimmed.rows[at].choice
    prove identical(whole.rows[at].group, trimmed.rows[at].group)
    prove identical(whole.rows[at].others, trimmed.rows[at].others)
  }
}

// Clicking a question's own answers changes none of its bases, and no row of a single answer.
pub proof fn other_rows_are_unchanged(
  people: [Person],
  clicked: Cut,
  question: Question,
  confidence: Confidence,
) {
  spec card = summarize(people, clicked, question, confidence)
  spec plain = summarize(people, clicked.without(question), question, confidence)
  claim card.group == plain.group and card.others == plain.others
  claim plain.rows.size == question.answers().size
  claim every at in 0..plain.rows.size { card.rows[at] == plain.rows[at] }

  prove identical(plain.cut, card.cut)
  prove every at in 0..plain.rows.size { card.rows[at] == plain.rows[at] } by {
    prove identical(card.rows[at].choice, plain.rows[at].choice)
    prove identical(card.rows[at].group, plain.rows[at].group)
    prove identical(card.rows[at].others, plain.rows[at].others)
  }
}
