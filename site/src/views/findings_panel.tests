import test_tabs { css, open_tab }
import ../rules/invention
import ../rules/questionnaire { Answer }

with test_tabs

test "the page opens on what weighting moves most" {
  tab = open_tab("/?weights=off")
  expect tab.count(css(".finding")) == 0
  tab.click("Apply the weights")
  expect tab.texts(css(".finding .label"))
    == ["Popcorn", "In the app", "No", "Action", "Turn the sound down"]
  expect tab.texts(css(".finding .figures"))[..3] == ["39% → 56%", "28% → 42%", "47% → 34%"]
}

test "a group's widest marked gaps are listed, and lead to their answers" {
  tab = open_tab("/?cut=horror")
  expect tab.texts(css(".finding .label"))
    == ["18–29", "More late shows", "No", "In the app", "Popcorn"]
  expect tab.texts(css(".finding .figures"))[..3]
    == ["▲ 51% vs 20%", "▲ 42% vs 12%", "▼ 18% vs 39%"]
  tab.click(css(".finding", showing: "More late shows"))
  expect tab.is_focused(css("#answer-late_shows"))
}

test "each shift has the number of forms with that tick, whatever the targets" {
  tab = open_tab(each("/", "/?targets=29.30.22.19.34.24.20.16.6"))
  forms = invention.survey()
  listed: List<Answer> = [:popcorn, :by_app, :would_not_buy, :action, :quieter]
  expect tab.texts(css(".finding .counts"))
    == listed.map(answer => "{forms.count(form => form.ticks.has(answer))} people")
}

test "each difference has the number of forms with that tick, in the group and among the rest" {
  tab = open_tab("/?cut=horror")
  forms = invention.survey()
  listed: List<Answer> = [:under_30, :late_shows, :would_not_buy, :by_app, :popcorn]
  expect tab.texts(css(".finding .counts")) == listed.map(answer => {
    ticked = forms.filter(form => form.ticks.has(answer))
    fans = ticked.count(form => form.ticks.has(:horror))
    answered = ticked.count(form => form.ticks.any(tick => tick.question == :films))
    "{fans} people vs {answered - fans}"
  })
}

test "a follow-up's first finding doesn't just repeat who was asked" {
  tab = open_tab("/?cut=too_dear")
  expect ["label", "figures", "counts"].map(part => tab.texts(css(".finding .{part}"))[0])
    == ["Cheaper tickets", "▲ 54% vs 29%", "68 people vs 83"]
}

const nothing_tested = "Nothing was tested, since no question has an effective sample of 30 "
  + "both in this group and outside it."

const nobody_else =
  "Nobody else answered every clicked question, so there's nobody to compare them with."

test "a group with nothing marked has a reason in place of findings" {
  (answers, reason) = each(
    (
      "islands",
      "This group has an effective sample of only 28. It takes 30 before a difference is marked.",
    ),
    ("under_30.by_phone", "Nobody gave all of these answers. Try taking one away."),
    (
      "under_30.from_30.from_45.from_60",
      "That's everyone, so there's nobody to compare them with.",
    ),
    ("capital.north.coast.valleys", nothing_tested),
    ("under_30.coast", nothing_tested),
    ("very_easy.fairly_easy.fairly_hard.very_hard", nobody_else),
    (
      "very_easy.fairly_easy.fairly_hard",
      "Nothing was tested, since no question has an effective sample of 30 "
        + "both in this group and among everyone else.",
    ),
    ("good.from_25k", "No clear difference can be shown."),
  )
  tab = open_tab("/?cut={answers}")
  expect tab.texts(css(".findings p")) == [reason]
  expect tab.count(css(".finding")) == 0
}

test "all 1,200 are accounted for in unweighted counts, with or without findings" {
  (answers, group, others, topics, not_asked, skipped) = each(
    ("too_dear", "154", "381", "“Why no pass”", 655, 10),
    ("from_80k", "170", "795", "“Income”", 0, 235),
    ("too_dear.under_25k", "55", "372", "“Why no pass” or “Income”", 655, 118),
    ("very_easy.fairly_easy.fairly_hard.very_hard", "321", "nobody", "“Using the app”", 870, 9),
    ("under_30.by_phone", "nobody", "1,162", "“Age” or “Booking”", 0, 38),
  )
  expected = "Of all 1,200 people, this group is {group} and everyone else is {others}. "
    + "Left out for not answering {topics}: {not_asked} not asked and {skipped} skipped."
  tab = open_tab("/?cut={answers}")
  expect tab.texts(css(".findings .sides")) == [expected]
  tab.click("Raw")
  expect tab.texts(css(".findings .sides")) == [expected]
}

test "when nobody is left out, the page says nothing of it" {
  tab = open_tab(each("/", "/?cut=under_30"))
  expect not tab.screen().lower_ascii().contains("left out")
  tab.click("Figures for Monthly pass")
  expect tab.count(css(".sides")) == 0 and tab.count(css(".bases strong")) == 0
}
