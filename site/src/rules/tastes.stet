// What the invented customers are like. None of it comes from real people.
import ./questionnaire { Answer, Question }

// The percentage of each age group, youngest first, who would give an answer, before any `lift`.
pub table percent_by_age(answer: Answer) -> [Int; 4] {
  :capital          => [46, 37, 27, 20]
  :north            => [23, 24, 25, 24]
  :coast            => [13, 17, 23, 32]
  :valleys          => [14, 16, 18, 16]
  :islands          => [4, 6, 7, 8]
  :would_buy        => [64, 47, 29, 15]
  :might_buy        => [22, 27, 25, 19]
  :would_not_buy    => [14, 26, 46, 66]
  :too_few_visits   => [45, 62, 60, 52]
  :too_dear         => [62, 42, 30, 22]
  :no_subscriptions => [18, 25, 42, 60]
  :streaming        => [50, 42, 27, 10]
  :by_app           => [70, 54, 28, 9]
  :by_website       => [20, 33, 44, 33]
  :at_box_office    => [10, 12, 24, 44]
  :by_phone         => [0, 1, 4, 14]
  :very_easy        => [56, 43, 27, 12]
  :fairly_easy      => [34, 39, 41, 32]
  :fairly_hard      => [8, 13, 22, 34]
  :very_hard        => [2, 5, 10, 22]
  :action           => [66, 57, 46, 24]
  :comedy           => [52, 54, 52, 50]
  :drama            => [30, 38, 56, 72]
  :horror           => [48, 26, 12, 3]
  :family           => [14, 56, 22, 20]
  :documentary      => [10, 12, 20, 34]
  :popcorn          => [62, 62, 40, 16]
  :soft_drink       => [54, 48, 30, 12]
  :sweets           => [28, 40, 22, 18]
  :hot_drink        => [5, 10, 22, 42]
  :alcohol          => [18, 20, 24, 17]
  :weekly           => [18, 8, 7, 10]
  :monthly          => [42, 32, 28, 29]
  :seasonally       => [31, 44, 45, 41]
  :rarely           => [9, 16, 20, 20]
  :excellent        => [15, 21, 32, 46]
  :good             => [42, 44, 44, 39]
  :fair             => [30, 25, 17, 11]
  :poor             => [13, 10, 7, 4]
  :cheaper          => [48, 50, 36, 20]
  :better_seats     => [17, 28, 36, 32]
  :late_shows       => [32, 15, 7, 2]
  :quieter          => [3, 7, 21, 46]
  :under_25k        => [38, 14, 13, 32]
  :from_25k         => [40, 34, 31, 42]
  :from_50k         => [17, 33, 32, 18]
  :from_80k         => [5, 19, 24, 8]
  else              => [0, 0, 0, 0]
}

// How many times likelier an answer is from someone who gave an earlier one.
pub table lift(earlier: Answer, answer: Answer) -> F64 {
  :capital                   | :alcohol or :from_80k or :late_shows => 1.8
  :north                     | :better_seats or :poor               => 2.2
  :coast                     | :excellent or :family                => 1.4
  :valleys                   | :cheaper or :under_25k               => 1.7
  :islands                   | :rarely or :would_not_buy            => 3.0
  :would_buy                 | :weekly or :monthly                  => 2.2
  :too_few_visits            | :weekly or :monthly                  => 0.15
  :too_dear                  | :cheaper or :under_25k               => 2.5
  :fairly_hard or :very_hard | :fair or :poor                       => 3.0
  :horror                    | :late_shows                          => 2.2
  :family                    | :sweets or :popcorn                  => 1.4
  :documentary               | :hot_drink                           => 1.5
  :popcorn                   | :soft_drink                          => 1.5
  _                          | _                                    => 1.0
}

pub table chance_of_skipping(question: Question) -> F64 {
  :age or :region => 0.0
  :income         => 0.21
  :wish           => 0.08
  else            => 0.03
}

// How keen each kind of customer is to send the form back. This is the bias that weighting undoes.
pub table keenness(answer: Answer) -> F64 {
  :under_30          => 0.17
  :from_30           => 0.3
  :from_45           => 0.55
  :capital           => 0.6
  :north or :valleys => 0.8
  :islands           => 0.45
  else               => 1.0
}
