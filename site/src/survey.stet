// The page's state, and the figures that follow from it.
import ./rules/cut { Cut }
import ./rules/invention
import ./rules/questionnaire { Question }
import ./rules/raking { rake }
import ./rules/summary { summarize }
import ./rules/targets { customer_records }

pub live respondents = invention.survey()

pub live raked = rake(@respondents, customer_records) else panic("these respondents can be raked")

pub live summaries =
  Question.all.map(question => summarize(@raked.people, Cut {}, question, :usual))
