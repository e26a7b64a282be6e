import test_tabs { css, open_tab }
import ../reading { ShownRow, headcount, on_card, on_row, pick }
import ../rules/questionnaire { Question }

with test_tabs

test "each answer has its weighted share, its margin and its exact count" {
  tab = open_tab("/")
  expect on_card(tab, :pass, ".share") == ["41%", "25%", "34%"]
  expect on_card(tab, :pass, ".margin") == ["±3.7", "±3.3", "±3.5"]
  expect on_card(tab, :pass, ".count") == ["359", "261", "545"]
  expect on_card(tab, :pass, ".base li") == ["Base: 1,165 answered (effective 744)", "35 skipped"]
}

test "a follow-up's base is only the people who were asked it and answered" {
  tab = open_tab("/")
  expect on_card(tab, :app, ".instructions") == ["Asked only after “In the app” in Q4."]
  expect on_card(tab, :app, ".share") == ["43%", "39%", "14%", "4%"]
  expect on_card(tab, :app, ".base li")
    == ["Base: 321 answered (effective 246)", "9 skipped", "870 not asked"]
}

test "a question with several answers has shares of people, which pass 100%" {
  tab = open_tab("/")
  expect on_card(tab, :films, ".share") == ["53%", "53%", "46%", "25%", "32%", "18%"]
}

test "clicking an answer recuts the other questions, and marks the clear differences" {
  tab = open_tab("/")
  pick(tab, :under_30)
  expect on_card(tab, :pass, ".share") == ["64%", "26%", "11%"]
  expect on_card(tab, :pass, ".margin") == ["±8.7", "±8.3", "±6.8"]
  expect on_card(tab, :pass, ".count") == ["85", "35", "13"]
  expect on_card(tab, :pass, ".mark") == ["▲ vs 33%", "", "▼ vs 43%"]
  expect on_card(tab, :pass, ".compared") == ["Compared with 1,032 others who answered."]
  expect on_card(tab, :age, ".share") == ["28%", "30%", "23%", "19%"]
  expect on_card(tab, :age, "[aria-pressed=true] .label") == ["18–29"]
}

test "the bar, the whisker and everyone else's marker are where the figures put them" {
  tab = open_tab("/?cut=under_30")
  expect tab.attribute(css("#answer-would_buy .bar"), "style") == "width: 63.9%;"
  expect tab.attribute(css("#answer-would_buy .whisker"), "style") == "left: 55.2%; width: 16.5%;"
  expect tab.attribute(css("#answer-would_buy .others"), "style") == "left: 32.6%;"
}

test "41 islanders are enough for marks only until their weights are counted" {
  tab = open_tab("/?cut=islands&weights=off")
  expect on_card(tab, :pass, ".mark") == ["▼ vs 31%", "", "▲ vs 46%"]
  tab.click("Weighted")
  expect headcount(tab) == "41 people effective 28"
  expect tab.texts(css(".mark")).all(mark => mark.is_empty())
  expect on_card(tab, :pass, ".count") == ["6", "9", "26"]
}

test "people who were never asked have counts of zero, and no shares" {
  tab = open_tab("/?cut=by_phone")
  expect on_card(tab, :app, ".share") == ["–", "–", "–", "–"]
  expect on_card(tab, :app, ".count") == ["0", "0", "0", "0"]
  expect on_card(tab, :app, ".base li") == ["Base: 0 answered (effective 0)", "88 not asked"]
}

test "only the shares that the weighting sets go without a margin" {
  tab = open_tab("/")
  expect tab.count(css(".margin", text: "fixed")) == 9
  tab.visit(each("/?weights=off", "/?cut=horror"))
  expect tab.count(css(".margin", text: "fixed")) == 0
}

test "a card says why it has no shares or no marks" {
  (answers, reason) = each(
    ("by_phone", "None of these people were asked this."),
    ("by_app", "Nobody else was asked, so nothing is marked."),
    ("islands", "Effective sample under 30, so nothing is marked."),
    ("capital.north.coast.valleys", "Their effective sample is under 30, so nothing is marked."),
    ("under_30.by_phone", "Nobody is in this group."),
  )
  expect on_card(open_tab("/?cut={answers}"), :app, ".warning") == [reason]
}

test "a card whose own answer is picked says who it is showing" {
  tab = open_tab("/?cut=under_30.north")
  expect tab.texts(css(".scope")) == [
    "Region: North. A question isn't cut by its own answers.",
    "Age: 18–29. A question isn't cut by its own answers.",
  ]
  expect on_card(tab, :age, ".base li") == ["Base: 299 answered (effective 210)"]
}

test "the strip under a card is to scale, and only a card with a small base is hatched" {
  tab = open_tab("/?cut=under_30")
  for (part, people) in [("answered", 12), ("skipped", 1), ("not-asked", 124)] {
    expect tab.attribute(css("#question-doubts .base-strip .{part}"), "style")
      == "flex-grow: {people};"
  }

  expect tab.count(css(".shaky")) == 1 and tab.count(css("#question-doubts .shaky")) == 1
}

test "a card with too few for marks still says how many people are behind everyone else's marker" {
  // Only 14 islanders rated the app.
  tab = open_tab("/?cut=capital.north.coast.valleys")
  expect tab.count(css("#question-app .others")) == 4
  expect on_card(tab, :app, ".compared").any(line => line.contains(" 14 "))
}

test "when hundreds of others answered, a card blames their effective sample and not their number" {
  tab = open_tab("/?cut=from_60.north&targets=80.10.5.5.10.10.5.5.70")
  expect on_card(tab, :pass, ".caveats p") == [
    "Compared with 1,039 others who answered.",
    "Their effective sample is under 30, so nothing is marked.",
  ]
}

test "a screen reader hears one person, and otherwise people" {
  tab = open_tab("/?cut=under_30.north")
  expect on_card(tab, :doubts, ".count") == ["1", "3", "1", "1"]
  expect on_card(tab, :doubts, ".sr-only") == ["person", "people", "person", "person"]
}

test "people put off by the price are compared with those put off by something else" {
  tab = open_tab("/")
  pick(tab, :too_dear)
  expect on_card(tab, :age, ".compared") == ["Compared with 381 others who answered."]
  expect on_row(tab, :under_30)
    == ShownRow { label: "18–29", share: "17%", margin: "±11.9", count: "9", mark: "▲ vs 3%" }
  expect on_row(tab, :from_60)
    == ShownRow { label: "60+", share: "29%", margin: "±9.7", count: "85", mark: "▼ vs 43%" }
  expect on_card(tab, :pass, ".share") == ["0%", "0%", "100%"]
  expect on_card(tab, :pass, ".mark") == ["", "", ""]
  tab.click("Raw")
  expect (on_row(tab, :under_30).share, on_row(tab, :from_60).share) == ("6%", "55%")
  expect on_card(tab, :age, ".mark") == ["▲ vs 1%", "", "", "▼ vs 65%"]
}

test "everyone else's marker leaves out those who weren't asked what was clicked" {
  tab = open_tab("/?cut=too_dear")
  expect tab.attribute(css("#answer-would_not_buy .others"), "style") == "left: 100%;"
}

test "people who skipped the clicked question aren't among the others" {
  tab = open_tab("/?cut=from_80k")
  expect on_card(tab, :pass, ".base strong") == ["Base: 164 answered"]
  expect on_card(tab, :pass, ".compared") == ["Compared with 774 others who answered."]
  tab.click("Figures for Monthly pass")
  expect tab.texts(css("dialog tbody tr > *"))[5..7] == ["233", "40.3%"]
}

test "each card leaves people out by its own cut" {
  tab = open_tab("/?cut=too_dear.under_25k")
  expect on_card(tab, :income, ".compared") == ["Compared with 305 others who answered."]
  expect (on_row(tab, :from_25k).share, on_row(tab, :from_25k).mark) == ("20%", "▼ vs 40%")
  expect on_card(tab, :doubts, ".compared") == ["Compared with 286 others who answered."]
  expect (on_row(tab, :too_dear).share, on_row(tab, :too_dear).mark) == ("48%", "▲ vs 28%")
}

test "a group with nobody left to compare has no marks, and its shares aren't fixed" {
  tab = open_tab("/?cut=very_easy.fairly_easy.fairly_hard.very_hard")
  expect tab.texts(css(".mark")).all(mark => mark.is_empty())
  expect tab.count(css(".answer .others")) == 0
  expect (on_row(tab, :under_30).share, on_row(tab, :under_30).count) == ("44%", "87")
  expect (on_row(tab, :from_30).share, on_row(tab, :from_30).margin) == ("38%", "±6.2")
  expect tab.count(css(".margin", text: "fixed")) == 0
  tab.click("Figures for Age")
  expect not tab.has_text(css("dialog"), "fixed")
}

test "17 others are too few for a mark, however many were left out" {
  tab = open_tab("/?cut=very_easy.fairly_easy.fairly_hard")
  expect headcount(tab).starts_with("304 people")
  expect tab.texts(css(".mark")).all(mark => mark.is_empty())
  expect on_card(tab, :age, ".caveats p") == [
    "Compared with 17 others who answered.",
    "Their effective sample is under 30, so nothing is marked.",
  ]
}

test "having nobody left to compare is the reason given, even for a group that's too small" {
  (targets, hatched) = each(("", 0), ("97.1.1.1.1.1.1.1.96", 1))
  tab = open_tab("/?cut=very_easy.fairly_easy.fairly_hard.very_hard&targets={targets}")
  expect tab.count(css("#question-age .shaky")) == hatched
  reason = "Nobody else answered every clicked question"
  expect tab.texts(css(".findings p")) == ["{reason}, so there's nobody to compare them with."]
  for question in Question.all.filter(it => it != :app) {
    expect on_card(tab, question, ".caveats p") == ["{reason}, so nothing is marked."]
  }
}

test "a card doesn't say that nobody else was asked, if some of those left out were" {
  // Some who booked in the app skipped Income.
  tab = open_tab("/?cut=by_app.under_25k.from_25k.from_50k.from_80k")
  expect on_card(tab, :app, ".caveats p")
    == ["Nobody else answered both this and every clicked question, so nothing is marked."]
}

test "a cut that takes in all 1,200 keeps its fixed shares, and needs no warning" {
  tab = open_tab("/?cut=under_30.from_30.from_45.from_60")
  expect tab.count(css("button .margin", text: "fixed")) == 9
  expect tab.texts(css(".combined .margin")) == ["fixed"]
  expect tab.count(css(".warning")) == 0
}

test "when the only person who was asked skipped it, the card and Figures both say so" {
  tab = open_tab("/?cut=under_30.islands")
  reason = "Everyone here who was asked this skipped it."
  expect on_card(tab, :doubts, ".share") == ["–", "–", "–", "–"]
  expect on_card(tab, :doubts, ".margin") == ["–", "–", "–", "–"]
  expect on_card(tab, :doubts, ".count") == ["0", "0", "0", "0"]
  expect on_card(tab, :doubts, ".caveats p") == ["Compared with 535 others who answered.", reason]
  expect on_card(tab, :doubts, ".base li")
    == ["Base: 0 answered (effective 0)", "1 skipped", "3 not asked"]
  tab.click("Figures for Why no pass")
  expect tab.texts(css("dialog .warning")) == [reason]
  expect tab.texts(css("dialog thead th"))
    == ["Answer", "People", "Raw", "Weighted", "95% interval", "Other people", "Their share"]
}

test "a share that would round to nothing is under 1%, and has its count" {
  tab = open_tab("/?targets=97.1.1.1.1.1.1.1.96")
  expect (on_row(tab, :by_phone).share, on_row(tab, :by_phone).count) == ("<1%", "88")
}
