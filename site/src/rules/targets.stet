// The known shares of all customers, which the weighted sample has to match.
import ./questionnaire { Answer, Question }

pub const weighting_questions: List<Question> = [:age, :region]
pub const weighting_answers = weighting_questions.flat_map(question => question.answers())

// A share of nothing would need a weight of nothing, which would drop people who did answer.
pub type Percent = Int where 1 <= it <= 99, "Enter a whole number from 1 to 99."

pub data Target { key answer: Answer, percent: Percent }

pub type Targets { pub readonly all: List<Target> }
  claim total_for(@all, :age) == 100 and total_for(@all, :region) == 100
  // Raking only promises to match the targets that it's given, so none may be missing.
  claim every answer: Answer {
    if answer.question is :age | :region {
      any target in @all { target.answer == answer }
    }
  }

fn total_for(targets: [Target], question: Question) -> Int {
  targets.filter(target => target.answer.question == question).sum(target => Int(target.percent))
}

// Takes a percentage for each of `weighting_answers`. It's none unless each question's make 100.
pub fn Targets.from_percents(percents: [Int]) -> Targets? {
  claim if result is some(targets) {
    targets.all.map(target => target.answer) == weighting_answers
      and targets.all.map(target => Int(target.percent)) == percents
  }

  if percents.size != weighting_answers.size { return none }
  var all = List<Target>()
  for index, answer in weighting_answers {
    all.push(Target { answer, percent: try Percent.of(percents[index]) })
  }

  if total_for(all, :age) != 100 or total_for(all, :region) != 100 { return none }
  Targets { all }
}

pub fn Targets.percents(self) -> List<Int> { @all.map(target => Int(target.percent)) }

pub fn Targets.of_question(self, question: Question) -> List<Target> {
  @all.filter(target => target.answer.question == question)
}

pub const customer_records = Targets.from_percents([28, 30, 23, 19, 34, 24, 20, 16, 6])
  else panic("the ages and the regions each add up to 100")
