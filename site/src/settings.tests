test "settings are read back from their own parameters" (settings: Settings) {
  parameters = settings.parameters()
  in_order = Cut { answers: Answer.all.filter(answer => settings.cut.answers.has(answer)) }
  expect Settings.read(name => parameters.get(name) else "")
    == Settings { ..settings, cut: in_order }
}

test "nonsense gives the defaults" {
  text = each("", "...", "96", "-1.99999999999999999999", "<b>é")
  expect Settings.read(_ => text) == Settings {}
}
