// Everything that a reader has chosen. It lives in the address, so a link repeats a view exactly.
import ./rules/cut { Cut }
import ./rules/estimate { Confidence }
import ./rules/questionnaire { Answer, Question }
import ./rules/targets { Targets, customer_records }

pub table Section | label: Str {
  results         | "Results"
  tables          | "Tables"
  weighting       | "Weighting"
  respondents     | "Respondents"
  method          | "Method"
}

pub data Settings {
  section: Section = :results,
  cut: Cut = Cut {},
  is_weighted: Bool = true,
  confidence: Confidence = :usual,
  targets: Targets = customer_records,
  columns_by: Question = :age,
}

// Anything that can't be understood is left at its default, since anyone can edit an address.
pub fn Settings.read(parameter: fn(Str) -> Text) -> Settings {
  names = parameter("cut")
  level = parameter("confidence").to_int()
  percents = parameter("targets").split('.').list().filter_map(part => part.to_int())
  Settings {
    section: Section.from_name(parameter("section")) else :results,
    cut: Cut {
      answers: Answer.all.filter(answer => names.split('.').any(name => name == answer.name)),
    },
    is_weighted: parameter("weights") != "off",
    confidence: Confidence.all.first_where(confidence => confidence.percent == level) else :usual,
    targets: Targets.from_percents(percents) else customer_records,
    columns_by: Question.from_name(parameter("columns")) else :age,
  }
}

// Defaults are left out, to keep links short.
fn Settings.parameters(self) -> Map<Text, Text> {
  var found = Map<Text, Text>()
  if @section != :results { found["section"] = @section.name }
  if @columns_by != :age { found["columns"] = @columns_by.name }
  if not @cut.is_everyone() {
    found["cut"] = @cut.answers.map(answer => answer.name).join(".")
  }

  if not @is_weighted { found["weights"] = "off" }
  if @confidence != :usual { found["confidence"] = "{@confidence.percent}" }
  if @targets != customer_records {
    found["targets"] = @targets.percents().map(percent => "{percent}").join(".")
  }

  found
}

pub fn Settings.address(self) -> Href {
  query = @parameters().map((name, text) => "{name}={text}").join("&")
  safe_href("?{query}") else panic("names and numbers need no escaping")
}
