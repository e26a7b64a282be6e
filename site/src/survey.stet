// The page's state, and the figures that follow from it.
import router
import ./rules/crosstab { tabulate }
import ./rules/cut { Cut }
import ./rules/estimate { Confidence }
import ./rules/invention
import ./rules/measure { Yardstick }
import ./rules/questionnaire { Answer, Question }
import ./rules/raking { rake }
import ./rules/summary { summarize }
import ./rules/tally { tally }
import ./rules/targets { Targets }
import ./settings { Section, Settings }

live chosen = Settings.read(name => router.query(name) else "")

pub live section = @chosen.section
pub live cut = @chosen.cut
pub live is_weighted = @chosen.is_weighted
pub live confidence = @chosen.confidence
pub live targets = @chosen.targets
pub live columns_by = @chosen.columns_by

pub live unweighted_sample = invention.survey()

// The whole sample is raked, and the cut has no part in it, so filtering can't change a weight.
pub live raked = rake(@unweighted_sample, @targets)
  else panic("every age replied from every region, so any targets can be met")

// The sample with the weights in use, which are all 1 if the reader has chosen Raw.
pub live sample_in_use = if @is_weighted { @raked.people } else { @unweighted_sample }

pub live everyone = tally(@sample_in_use, _ => true)
live split = @cut.split(@sample_in_use)
pub live split_counts = @split.counts()
pub live members = @split.group
pub live group = tally(@members, _ => true)

pub live summaries =
  Question.all.map(question => summarize(@sample_in_use, @cut, question, @confidence))

pub live crosstabs = tabulate(@sample_in_use, @cut, @columns_by)

pub live yardstick = Yardstick {
  sample_size: @unweighted_sample.size,
  targets: if @is_weighted { some(@targets) } else { none },
  confidence: @confidence,
}

// Each change is a step in the browser's history, so Back undoes it.
fn choose(next: Settings) {
  if next != @chosen { router.step(next.address()) }
}

pub fn show(next: Section) { choose(Settings { ..@chosen, section: next }) }

pub fn set_cut(next: Cut) { choose(Settings { ..@chosen, cut: next }) }

pub fn toggle(answer: Answer) { set_cut(@cut.toggled(answer)) }

pub fn set_weighted(is_on: Bool) { choose(Settings { ..@chosen, is_weighted: is_on }) }

pub fn set_targets(next: Targets) { choose(Settings { ..@chosen, targets: next }) }

pub fn set_columns_by(next: Question) { choose(Settings { ..@chosen, columns_by: next }) }

pub fn set_confidence(level: Confidence) { choose(Settings { ..@chosen, confidence: level }) }
