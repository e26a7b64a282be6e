import test_tabs { css, open_tab }
import ../reading { on_card }
import ../rules/estimate { Verdict }
import ../rules/questionnaire { Question }

with test_tabs

test "a card's figures are given in full, with the sum that leads to each base" {
  tab = open_tab("/?cut=under_30")
  tab.click("Figures for Films")
  expect tab.texts(css("dialog tbody tr > *"))[..8]
    == ["Action", "99", "74.4%", "74.9%", "66.7–81.6%", "389", "44.2%", "▲ Clearly higher"]
  expect tab.texts(css(".bases p"))[0]
    == "This group: 137 people − 0 not asked − 4 skipped = a base of 133, "
      + "as precise as 126 of equal weight."
  expect tab.texts(css(".bases p"))[1]
    .starts_with("Everyone else: 1,063 people − 0 not asked − 26 ")
  tab.press("escape")
  expect tab.count(css("dialog")) == 0
}

test "with nobody else to compare, those columns are left out" {
  tab = open_tab("/")
  tab.click("Figures for Monthly pass")
  expect tab.texts(css("dialog tbody tr > *"))[..6]
    == ["Yes", "359", "30.8%", "41.4%", "37.8–45.1%", "Maybe"]
}

test "the intervals follow the chosen confidence" {
  tab = open_tab("/?confidence=99")
  tab.click("Figures for Monthly pass")
  expect tab.is_visible("99% interval") and tab.is_visible("36.7–46.2%")
}

test "those left out by a card's own cut are counted apart from the sums for its base" {
  tab = open_tab("/?cut=too_dear.under_25k")
  tab.click("Figures for Why no pass")
  expect tab.texts(css("dialog .sides")) == [
    "Of all 1,200 people, this group is 276 and everyone else is 689. "
      + "Left out for not answering “Income”: 0 not asked and 235 skipped.",
  ]
  expect tab.texts(css(".bases strong")) == ["The base for “Why no pass”"]
  sums = tab.texts(css(".bases p"))
  expect sums[0].starts_with("This group: 276 people − ")
  expect sums[1].starts_with("Everyone else: 689 people − ") and sums[1].contains("a base of 286,")
}

test "Figures accounts for everyone even when nobody else is left" {
  tab = open_tab("/?cut=very_easy.fairly_easy.fairly_hard.very_hard")
  tab.click("Figures for Age")
  expect tab.texts(css("dialog .sides")) == [
    "Of all 1,200 people, this group is 321 and everyone else is nobody. "
      + "Left out for not answering “Using the app”: 870 not asked and 9 skipped.",
  ]
  tab.press("escape")

  // The clicked question's own card shows all 1,200.
  tab.click("Figures for Using the app")
  expect tab.count(css("dialog .sides")) == 0
}

test "Figures ends with the combined row" {
  tab = open_tab("/?cut=would_buy.might_buy.from_60")
  tab.click("Figures for Monthly pass")
  expect tab.texts(css("dialog tbody tr:last-child > *"))
    == ["Yes or Maybe", "176", "34.2%", "33.1%", "29.0–37.4%", "444", "74.2%", "▼ Clearly lower"]
}

test "when a base is empty, Figures gives the card's reason, and doesn't blame a small sample" {
  (answers, topic, reason) = each(
    ("would_not_buy", "Why no pass", "Nobody else was asked, so nothing is marked."),
    ("by_app", "Using the app", "Nobody else was asked, so nothing is marked."),
    (
      "would_not_buy.under_25k.from_25k.from_50k.from_80k",
      "Why no pass",
      "Nobody else answered both this and every clicked question, so nothing is marked.",
    ),
    ("would_buy", "Why no pass", "None of these people were asked this."),
  )
  tab = open_tab("/?cut={answers}")
  tab.click("Figures for {topic}")
  expect not tab.has_text(css("dialog"), "Too few to compare")
  expect tab.texts(css("dialog .warning")) == [reason]
}

test "a follow-up that nobody else was asked keeps its base under Figures" {
  (answers, topic, base) =
    each(("would_not_buy", "Why no pass", 535), ("by_app", "Using the app", 321))
  tab = open_tab("/?cut={answers}")
  tab.click("Figures for {topic}")
  expect tab.texts(css(".bases p"))[0].contains("a base of {base},")
}

test "a base that's small but not empty is still too few to compare" {
  tab = open_tab("/?cut=would_not_buy.islands")
  tab.click("Figures for Why no pass")
  expect tab.texts(css(".bases p"))[0].contains("a base of 25,")
  expect tab.count(css("dialog td", text: "Too few to compare")) == 4
  expect tab.count(css("dialog .warning")) == 0
}

// These empty one base or both, in each of the ways that a click can, and some empty neither.
const cuts_and_bases: List<Text> = [
  "",
  "islands",
  "would_not_buy",
  "by_phone",
  "under_30.by_phone",
  "very_easy.fairly_easy.fairly_hard.very_hard",
  "by_app.under_25k.from_25k.from_50k.from_80k",
  "under_30.from_30.from_45.from_60",
]

test "Figures has verdicts only if both sides have a base, and otherwise agrees with the card" {
  set_time_limit(120s)
  tab = open_tab("/?cut={each(cuts_and_bases)}")
  for question in [Question.age, :doubts, :app, :income] {
    has_both = on_card(tab, question, ".base strong") != ["Base: 0 answered"]
      and not on_card(tab, question, ".compared").is_empty()
    reasons = on_card(tab, question, ".warning")
    tab.click("Figures for {question.topic}")
    cells = tab.texts(css("dialog td"))
    verdicts = cells.count(cell => Verdict.all.any(verdict => cell.ends_with(verdict.label)))
    expect verdicts == if has_both { tab.count(css("dialog tbody tr")) } else { 0 }
    expect tab.texts(css("dialog .warning")) == if has_both { [] } else { reasons }
    tab.press("escape")
  }
}

test "with no cut, Figures gives no reason, even if the effective sample is small" {
  tab = open_tab("/?targets=97.1.1.1.1.1.1.1.96")
  expect on_card(tab, :pass, ".warning") == ["Effective sample under 30, so nothing is marked."]
  tab.click("Figures for Monthly pass")
  expect tab.count(css("dialog .warning")) == 0
}

test "a cut of all 1,200 has no reason and nobody to compare, and its ages are fixed" {
  tab = open_tab("/?cut=under_30.from_30.from_45.from_60")
  tab.click("Figures for Age")
  expect tab.count(css("dialog .warning")) == 0
  expect tab.texts(css("dialog thead th"))
    == ["Answer", "People", "Raw", "Weighted", "95% interval"]
  expect tab.texts(css("dialog tbody tr:first-child > *"))
    == ["18–29", "137", "11.4%", "28.0%", "fixed"]
  expect tab.texts(css("dialog .combined > :last-child")) == ["fixed"]
}

test "without weights, Figures has no Weighted column, and the ages have intervals" {
  tab = open_tab("/?cut=under_30.from_30.from_45.from_60&weights=off")
  tab.click("Figures for Age")
  expect tab.texts(css("dialog thead th")) == ["Answer", "People", "Raw", "95% interval"]
  expect tab.texts(css("dialog tbody tr:first-child > *")) == ["18–29", "137", "11.4%", "9.7–13.3%"]
}
