// Runs an imaginary survey, by inviting random customers until enough of them have replied.
import random { Rng }
import ./person { Person }
import ./questionnaire { Answer, Question }
import ./targets { customer_records, weighting_questions }
import ./tastes

// The seed is fixed, so that a link shows the same figures to whoever opens it.
pub fn survey() -> List<Person> { invent_respondents(1_200, 4) }

fn invent_respondents(count: Size, seed: Int) -> List<Person> {
  var rng = random.new(seed), people = List<Person>()
  while people.size < count {
    customer = invite(people.size + 1, edit rng)
    if customer.ticks.all(answer => rng.chance(tastes.keenness(answer))) {
      people.push(fill_in_form(customer, edit rng))
    }
  }

  people
}

fn invite(id: Int, edit rng: Rng) -> Person {
  ages = customer_records.of_question(:age)
  chosen = rng.weighted(ages.map(target => F64(target.percent))) else panic("every age has a share")
  var customer = Person { id, ticks: [ages[chosen].answer] }
  customer.ticks.push(pick_one(customer, :region, edit rng))
  customer
}

fn fill_in_form(take person: Person, edit rng: Rng) -> Person {
  for question in Question.all {
    if weighting_questions.has(question) or not person.was_asked(question) { continue }
    if rng.chance(tastes.chance_of_skipping(question)) { continue }
    match question.kind {
      :one_answer => person.ticks.push(pick_one(person, question, edit rng))
      :several_answers => person.ticks += pick_several(person, question, edit rng)
    }
  }

  person
}

fn pick_one(person: Person, question: Question, edit rng: Rng) -> Answer {
  answers = question.answers()
  chosen = rng.weighted(answers.map(answer => liking(person, answer)))
  answers[chosen else panic("everyone likes some answer")]
}

fn pick_several(person: Person, question: Question, edit rng: Rng) -> List<Answer> {
  picked = question.answers().filter(answer => rng.chance(min(liking(person, answer), 0.95)))
  if not picked.is_empty() { return picked }

  // A blank would read as a skip, so someone who meant to answer always ticks something.
  if question == :snacks { [:no_snack] } else { [pick_one(person, question, edit rng)] }
}

fn liking(person: Person, answer: Answer) -> F64 {
  // Ages come first, both on a form and among the answers.
  var chance = F64(tastes.percent_by_age(answer)[Int(person.ticks[0])]) / 100.0
  for earlier in person.ticks { chance *= tastes.lift(earlier, answer) }

  chance
}
