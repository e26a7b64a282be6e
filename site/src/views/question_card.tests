import test_tabs { css, open_tab }
import ../reading { on_card, pinned_count }
import ../rules/questionnaire { Question }

with test_tabs

test "a follow-up's base is only the people who were asked it and answered" {
  tab = open_tab("/")
  expect on_card(tab, :app, ".instructions") == ["Asked only after “In the app” in Q4."]
  expect on_card(tab, :app, ".share") == ["43%", "39%", "14%", "4%"]
  expect on_card(tab, :app, ".base li")
    == ["Base: 321 answered (effective 246)", "9 skipped", "870 not asked"]
}

test "people who were never asked have counts of zero, and no shares" {
  tab = open_tab("/?cut=by_phone")
  expect on_card(tab, :app, ".share") == ["–", "–", "–", "–"]
  expect on_card(tab, :app, ".count") == ["0", "0", "0", "0"]
  expect on_card(tab, :app, ".base li") == ["Base: 0 answered (effective 0)", "88 not asked"]
}

test "a card says why it has no shares or no marks" {
  (answers, reason) = each(
    ("by_phone", "None of these people were asked this."),
    ("by_app", "Nobody else was asked, so nothing is marked."),
    ("islands", "Effective sample under 30, so nothing is marked."),
    ("capital.north.coast.valleys", "Their effective sample is under 30, so nothing is marked."),
    ("under_30.by_phone", "Nobody is in this group."),
  )
  expect on_card(open_tab("/?cut={answers}"), :app, ".warning") == [reason]
}

test "a card whose own answer is picked says who it is showing" {
  tab = open_tab("/?cut=under_30.north")
  expect tab.texts(css(".scope")) == [
    "Region: North. A question isn't cut by its own answers.",
    "Age: 18–29. A question isn't cut by its own answers.",
  ]
  expect on_card(tab, :age, ".base li") == ["Base: 299 answered (effective 210)"]
}

test "the strip under a card is to scale, and only a card with a small base is hatched" {
  tab = open_tab("/?cut=under_30")
  for (part, people) in [("answered", 12), ("skipped", 1), ("not-asked", 124)] {
    expect tab.attribute(css("#question-doubts .base-strip .{part}"), "style")
      == "flex-grow: {people};"
  }

  expect tab.count(css(".shaky")) == 1 and tab.count(css("#question-doubts .shaky")) == 1
}

test "a card with too few for marks still says how many people are behind everyone else's marker" {
  // Only 14 islanders rated the app.
  tab = open_tab("/?cut=capital.north.coast.valleys")
  expect tab.count(css("#question-app .others")) == 4
  expect on_card(tab, :app, ".compared").any(line => line.contains(" 14 "))
}

test "when hundreds of others answered, a card blames their effective sample and not their number" {
  tab = open_tab("/?cut=from_60.north&targets=80.10.5.5.10.10.5.5.70")
  expect on_card(tab, :pass, ".caveats p") == [
    "Compared with 1,039 others who answered.",
    "Their effective sample is under 30, so nothing is marked.",
  ]
}

test "17 others are too few for a mark, however many were left out" {
  tab = open_tab("/?cut=very_easy.fairly_easy.fairly_hard")
  expect pinned_count(tab).starts_with("304 people")
  expect tab.texts(css(".mark")).all(mark => mark.is_empty())
  expect on_card(tab, :age, ".caveats p") == [
    "Compared with 17 others who answered.",
    "Their effective sample is under 30, so nothing is marked.",
  ]
}

test "having nobody left to compare is the reason given, even for a group that's too small" {
  (targets, hatched) = each(("", 0), ("97.1.1.1.1.1.1.1.96", 1))
  tab = open_tab("/?cut=very_easy.fairly_easy.fairly_hard.very_hard&targets={targets}")
  expect tab.count(css("#question-age .shaky")) == hatched
  reason = "Nobody else answered every clicked question"
  expect tab.texts(css(".findings p")) == ["{reason}, so there's nobody to compare them with."]
  for question in Question.all.filter(it => it != :app) {
    expect on_card(tab, question, ".caveats p") == ["{reason}, so nothing is marked."]
  }
}

test "a card doesn't say that nobody else was asked, if some of those left out were" {
  // Some who booked in the app skipped Income.
  tab = open_tab("/?cut=by_app.under_25k.from_25k.from_50k.from_80k")
  expect on_card(tab, :app, ".caveats p")
    == ["Nobody else answered both this and every clicked question, so nothing is marked."]
}

test "when the only person who was asked skipped it, the card and Figures both say so" {
  tab = open_tab("/?cut=under_30.islands")
  reason = "Everyone here who was asked this skipped it."
  expect on_card(tab, :doubts, ".share") == ["–", "–", "–", "–"]
  expect on_card(tab, :doubts, ".margin") == ["–", "–", "–", "–"]
  expect on_card(tab, :doubts, ".count") == ["0", "0", "0", "0"]
  expect on_card(tab, :doubts, ".caveats p") == ["Compared with 535 others who answered.", reason]
  expect on_card(tab, :doubts, ".base li")
    == ["Base: 0 answered (effective 0)", "1 skipped", "3 not asked"]
  tab.click("Figures for Why no pass")
  expect tab.texts(css("dialog .warning")) == [reason]
  expect tab.texts(css("dialog thead th"))
    == ["Answer", "People", "Raw", "Weighted", "95% interval", "Other people", "Their share"]
}
