import test_tabs { css, open_tab }
import ../reading { on_card, pick, pinned_count }

with test_tabs

test "answers are combined, and taken away again" {
  tab = open_tab("/")
  pick(tab, :under_30)
  pick(tab, :from_30)
  expect pinned_count(tab) == "347 people effective 318"
  pick(tab, :north)
  expect pinned_count(tab) == "81 people effective 78"
  tab.click("Remove Age: 18–29 or 30–44")
  expect pinned_count(tab) == "299 people effective 210"
  pick(tab, :north)
  expect pinned_count(tab) == "1,200 people effective 767"
}

test "a cut survives a reload, and Back undoes clearing it" {
  tab = open_tab("/")
  pick(tab, :under_30)
  tab.reload()
  tab.click("Show everyone")
  expect pinned_count(tab) == "1,200 people effective 767"
  tab.back()
  expect pinned_count(tab) == "137 people effective 130"
}

test "without weights the pass looks unwanted, the margins narrow and the counts stay" {
  tab = open_tab("/")
  tab.click("Raw")
  expect on_card(tab, :pass, ".share") == ["31%", "22%", "47%"]
  expect on_card(tab, :pass, ".margin") == ["±2.7", "±2.5", "±2.9"]
  expect on_card(tab, :pass, ".count") == ["359", "261", "545"]
}

test "more confidence widens the margins, and takes away the weaker marks" {
  tab = open_tab("/")
  tab.type("Confidence", "99% confidence")
  expect on_card(tab, :pass, ".margin") == ["±4.8", "±4.4", "±4.6"]
  tab.click("Raw")
  pick(tab, :islands)
  expect on_card(tab, :pass, ".mark") == ["", "", ""]
}

test "a mistyped link keeps the part that makes sense" {
  tab = open_tab("/?cut=north.nowhere.north&confidence=7")
  expect tab.texts(css(".picked")) == ["Region: North"]
}

test "nothing covers the count, at any width down to the smallest phone's" {
  set_time_limit(120s)
  tab = open_tab("/?weights=off")
  for width in [1_200, 800, 799, 390, 360, 340, 320] {
    tab.resize(width, 700)
    for words in tab.bounding_boxes(css(".headcount > *")) {
      expect tab.bounding_boxes(css(".cut-bar > :not(.headcount)"))
        .all(it => not it.overlaps(words))
    }

    expect not tab.overflows_horizontally(css("html"))
  }
}
