import test_tabs { css, open_tab }
import ../reading { across, on_card, on_table, pinned_count }

with test_tabs

test "the examples show what they promise" {
  tab = open_tab("/?section=method&weights=off")
  tab.click("See why 41 islanders are too few")
  expect pinned_count(tab) == "41 people effective 28"
  tab.back()

  // Nothing in the invented tastes ties comedy to the app.
  tab.click("See a fluke among comedy fans")
  expect tab.texts(css(".finding .label")) == ["Fairly hard"]
}

test "following an example keeps the targets that the reader entered" {
  tab = open_tab("/?section=method&targets=18.30.23.29.34.24.20.16.6")
  tab.click("See what the weights cost")
  tab.click("Weighting")
  expect tab.value("18–29") == "18"
}

test "Method says who everyone else is, and who is on neither side" {
  shown = open_tab("/?section=method").screen()
  expect shown.contains("the people outside the group who answered every question in the cut")
  expect shown.contains("Anyone who skipped one, or was never asked it, is on neither side")
}

test "the examples of tables show what they promise" {
  tab = open_tab("/?section=method&columns=region")
  tab.click("See who is in Total and no other column")
  expect on_table(tab, :pass, ".unplaced")[0].ends_with("846 not asked and 8 skipped.")
  tab.back()
  tab.click("See which ages differ")
  expect across(tab, :would_buy, ".mark") == ["BCD", "CD", "D"]
  tab.back()
  tab.click("See every question by films")
  expect across(tab, :would_buy, "td:nth-of-type(5) .mark") == ["▲"]
}

test "the example of a combined row has a mark that neither of its answers has" {
  tab = open_tab("/?section=method")
  tab.click("See two ratings that differ only together")
  marks = on_card(tab, :rating, ".mark")
  expect [marks[0], marks[1], marks[4]] == ["", "", "▼ vs 70%"]
}
