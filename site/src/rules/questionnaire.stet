// The questions that Lantern Cinemas put to its customers, and the answers that they could give.

pub type Kind = one_answer | several_answers

pub table Question | topic: Str      | kind: Kind       | wording: Str {
  age              | "Age"           | :one_answer      | "How old are you?"
  pass             | "Monthly pass"  | :one_answer      | "Would you buy a £15 monthly pass?"
  doubts           | "Why no pass"   | :several_answers | "What puts you off the pass?"
  booking          | "Booking"       | :one_answer      | "How did you book your last ticket?"
  app              | "Using the app" | :one_answer      | "How easy was the app to use?"
  films            | "Films"         | :several_answers | "Which films do you come to see?"
  snacks           | "Snacks"        | :several_answers | "What did you buy at the counter?"
  visits           | "Visits"        | :one_answer      | "How often do you come?"
  rating           | "Last visit"    | :one_answer      | "How was your last visit?"
  wish             | "One change"    | :one_answer      | "What one thing should we change?"
  region           | "Region"        | :one_answer      | "Where do you live?"
  income           | "Income"        | :one_answer      | "What does your household earn?"
}

// An answer's name appears in the page's address, so renaming one breaks the links that have it.
pub table Answer   | question: Question | label: Str {
  under_30         | :age               | "18–29"
  from_30          | :age               | "30–44"
  from_45          | :age               | "45–59"
  from_60          | :age               | "60+"
  capital          | :region            | "Capital"
  north            | :region            | "North"
  coast            | :region            | "Coast"
  valleys          | :region            | "Valleys"
  islands          | :region            | "Islands"
  would_buy        | :pass              | "Yes"
  might_buy        | :pass              | "Maybe"
  would_not_buy    | :pass              | "No"
  too_few_visits   | :doubts            | "Wouldn't use it enough"
  too_dear         | :doubts            | "Costs too much"
  no_subscriptions | :doubts            | "Dislike subscriptions"
  streaming        | :doubts            | "Stream films instead"
  by_app           | :booking           | "In the app"
  by_website       | :booking           | "On the website"
  at_box_office    | :booking           | "At the box office"
  by_phone         | :booking           | "By phone"
  very_easy        | :app               | "Very easy"
  fairly_easy      | :app               | "Fairly easy"
  fairly_hard      | :app               | "Fairly hard"
  very_hard        | :app               | "Very hard"
  action           | :films             | "Action"
  comedy           | :films             | "Comedy"
  drama            | :films             | "Drama"
  horror           | :films             | "Horror"
  family           | :films             | "Family"
  documentary      | :films             | "Documentary"
  popcorn          | :snacks            | "Popcorn"
  soft_drink       | :snacks            | "A soft drink"
  sweets           | :snacks            | "Sweets"
  hot_drink        | :snacks            | "Tea or coffee"
  alcohol          | :snacks            | "Wine or beer"
  no_snack         | :snacks            | "Nothing"
  weekly           | :visits            | "Most weeks"
  monthly          | :visits            | "Most months"
  seasonally       | :visits            | "A few times a year"
  rarely           | :visits            | "Once a year or less"
  excellent        | :rating            | "Excellent"
  good             | :rating            | "Good"
  fair             | :rating            | "Fair"
  poor             | :rating            | "Poor"
  cheaper          | :wish              | "Cheaper tickets"
  better_seats     | :wish              | "Better seats"
  late_shows       | :wish              | "More late shows"
  quieter          | :wish              | "Turn the sound down"
  under_25k        | :income            | "Under £25,000"
  from_25k         | :income            | "£25,000–£49,999"
  from_50k         | :income            | "£50,000–£79,999"
  from_80k         | :income            | "£80,000 or more"
}

// A follow-up question is put only to the people who gave this answer.
pub table gate(question: Question) -> Answer? {
  :doubts => :would_not_buy
  :app    => :by_app
  else    => none
}

// No follow-up hangs on another follow-up, so one tick decides whether a person was asked.
claim every question: Question {
  if gate(question) is some(answer) { gate(answer.question) is none }
}

pub fn Question.answers(self) -> List<Answer> {
  claim every answer: Answer { result.has(answer) == (answer.question == self) }

  Answer.all.filter(answer => answer.question == self)
}

pub proof fn answers_are_distinct(question: Question) {
  spec listed = question.answers()
  claim every later in 0..listed.size {
    every earlier in 0..later { listed[earlier] != listed[later] }
  }
}

// A label such as "Yes" means nothing away from its question.
pub fn Answer.full_label(self) -> Text { "{@question.topic}: {@label}" }
