import ./rules/targets { Percent }

test "settings are read back from their own parameters" (
  section: Section,
  cut: Cut,
  is_weighted: Bool,
  confidence: Confidence,
  first: Percent,
  columns_by: Question,
) {
  // The targets are built here, since random ones hardly ever add up.
  targets = Targets.from_percents([first, 98 - first, 1, 1, 1, 1, 1, 97 - first, first])
    else customer_records
  settings = Settings { section, cut, is_weighted, confidence, targets, columns_by }
  parameters = settings.parameters()
  in_order = Cut { answers: Answer.all.filter(answer => settings.cut.answers.has(answer)) }
  expect Settings.read(name => parameters.get(name) else "")
    == Settings { ..settings, cut: in_order }
}

test "nonsense gives the defaults" {
  text = each("", "...", "96", "-1.99999999999999999999", "<b>é")
  expect Settings.read(_ => text) == Settings {}
}
