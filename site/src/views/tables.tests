import test_tabs { css, open_tab, role }
import ../reading { ShownCell, across, in_cell, on_card, on_table, pick, pinned_count }

with test_tabs

test "Tables comes after Results, and has every other question by age" {
  tab = open_tab("/")
  expect tab.texts(role(:tab))[..2] == ["Results", "Tables"]
  tab.click("Tables")
  expect tab.texts(css("main option")) == Question.all.map(question => copy question.topic)
  expect tab.texts(css("main h2")) == Question.all[1..].map(question => copy question.wording)
  expect on_table(tab, :pass, "thead th")
    == ["Answer", "Total", "18–29 (A)", "30–44 (B)", "45–59 (C)", "60+ (D)"]
  expect on_table(tab, :pass, "tbody th")
    == ["Yes", "Maybe", "No", "Base", "Effective sample", "Skipped", "Not asked"]
}

test "each cell has its share, margin and count, and each column its base" {
  tab = open_tab("/?section=tables")
  expect on_table(tab, :pass, ".base td") == ["1,165", "133", "202", "316", "514"]
  expect on_table(tab, :pass, ".effective td") == ["744", "126", "190", "299", "478"]
  expect across(tab, :would_buy, ".share") == ["41%", "64%", "48%", "26%", "17%"]
  expect across(tab, :would_buy, ".margin") == ["±3.7", "±8.7", "±7.1", "±5.3", "±3.6"]
  expect across(tab, :would_buy, ".count")
    == ["359 people", "85 people", "98 people", "84 people", "92 people"]
  expect in_cell(tab, :too_dear, 1)
    == ShownCell { share: "75%", margin: "±28.6", count: "9 people" }
  expect in_cell(tab, :no_subscriptions, 4)
    == ShownCell { share: "64%", margin: "±5.5", count: "214 people" }
  expect on_table(tab, :doubts, ".base-line td:nth-of-type(2)") == ["12", "11", "1", "124"]
  expect tab.count(css(".scope, .unplaced")) == 0
}

test "only the weighted Total of all 1,200 has fixed shares" {
  tab = open_tab("/?section=tables&cut={each("", "under_30.north")}")
  expect (in_cell(tab, :capital, 0).share, in_cell(tab, :capital, 0).margin) == ("34%", "fixed")
  expect in_cell(tab, :capital, 1) == ShownCell { share: "44%", margin: "±8.7", count: "51 people" }
  expect tab.count(css(".margin", text: "fixed")) == 5
  tab.visit("/?section=tables&{each("weights=off", "cut=horror")}")
  expect tab.count(css(".margin", text: "fixed")) == 0
}

test "the columns survive a reload, and Back undoes choosing them" {
  tab = open_tab("/?section=tables")
  by_age = on_table(tab, :pass, "tr")
  tab.type("Columns by", "Region")
  tab.click("Raw")
  tab.reload()
  expect tab.value("Columns by") == "region"
  expect in_cell(tab, :would_not_buy, 5)
    == ShownCell { share: "63%", margin: "±15.3", count: "26 people" }
  tab.back()
  tab.back()
  expect tab.value("Columns by") == "age"
  expect on_table(tab, :pass, "tr") == by_age
}

test "unknown columns mean Age" {
  expect open_tab("/?section=tables&columns=height").value("Columns by") == "age"
}

test "a table says how many of Total's base are in no other column" {
  tab = open_tab("/?section=tables&columns=app")
  expect on_table(tab, :pass, ".base td") == ["1,165", "116", "127", "51", "17"]
  expect in_cell(tab, :would_buy, 1)
    == ShownCell { share: "56%", margin: "±10.0", count: "57 people" }
  expect on_table(tab, :pass, ".unplaced") == [
    "Total's base has 854 people in no other column, for not answering “Using the app”: "
      + "846 not asked and 8 skipped.",
  ]
  tab.type("Columns by", "Films")
  expect on_table(tab, :pass, ".unplaced")[0].ends_with("“Films”: 0 not asked and 29 skipped.")
}

test "a column that nobody was asked has dashes, and counts of zero" {
  tab = open_tab("/?section=tables&columns=pass")
  expect on_table(tab, :doubts, ".base td") == ["535", "0", "0", "535"]
  expect on_table(tab, :doubts, ".not_asked td")[1] == "359"
  for answer in Question.doubts.answers() {
    expect in_cell(tab, answer, 1) == ShownCell { share: "–", margin: "–", count: "0 people" }
    expect in_cell(tab, answer, 3) == in_cell(tab, answer, 0)
  }
}

test "a table drops the clicks on its own question and on the columns', and says who it shows" {
  tab = open_tab("/")
  pick(tab, :under_30)
  pick(tab, :would_buy)
  pick(tab, :capital)
  tab.click("Tables")
  tab.type("Columns by", "Region")
  expect pinned_count(tab).starts_with("34 people")
  expect on_table(tab, :pass, ".scope strong") == ["“Age: 18–29”"]
  expect on_table(tab, :pass, ".base td") == ["133", "50", "34", "29", "16", "4"]
  expect in_cell(tab, :would_buy, 1)
    == ShownCell { share: "68%", margin: "±13.8", count: "34 people" }
  expect on_table(tab, :visits, ".scope strong") == ["“Age: 18–29, and Monthly pass: Yes”"]
  expect on_table(tab, :visits, ".base td") == ["82", "33", "19", "18", "10", "2"]
}

test "Tables and Results draw the same figures, under other targets and confidence" {
  set_time_limit(120s)
  settings = "targets=5.10.15.70.10.10.10.30.40&confidence=90&cut=north.coast.popcorn"
  tab = open_tab("/?section=tables&columns=films&{settings}.comedy")
  for (column, click) in [(1, ""), (4, ".drama"), (5, ".horror")] {
    results = open_tab("/?{settings}{click}")
    cell = "td:nth-of-type({column})"
    for question in Question.all.filter(it => it != :films) {
      expect on_table(tab, question, "{cell} .share") == on_card(results, question, ".share")
      expect on_table(tab, question, "{cell} .margin") == on_card(results, question, ".margin")
      expect on_table(tab, question, "{cell} .count").map(it => "{it.cut(' ').0}")
        == on_card(results, question, ".count")
      base = on_table(tab, question, ".base-line {cell}")
      expect on_card(results, question, ".base li")
        == [
          "Base: {base[0]} answered (effective {base[1]})",
          "{base[2]} skipped",
          "{base[3]} not asked",
        ].filter(line => not line.starts_with("0 "))
    }
  }
}
