import test_tabs { css, open_tab }
import ../reading { on_card, on_row }

with test_tabs

test "each answer has its weighted share, its margin and its exact count" {
  tab = open_tab("/")
  expect on_card(tab, :pass, ".share") == ["41%", "25%", "34%"]
  expect on_card(tab, :pass, ".margin") == ["±3.7", "±3.3", "±3.5"]
  expect on_card(tab, :pass, ".count") == ["359", "261", "545"]
  expect on_card(tab, :pass, ".base li") == ["Base: 1,165 answered (effective 744)", "35 skipped"]
}

test "a question with several answers has shares of people, which pass 100%" {
  tab = open_tab("/")
  expect on_card(tab, :films, ".share") == ["53%", "53%", "46%", "25%", "32%", "18%"]
}

test "the bar, the whisker and everyone else's marker are where the figures put them" {
  tab = open_tab("/?cut=under_30")
  expect tab.attribute(css("#answer-would_buy .bar"), "style") == "width: 63.9%;"
  expect tab.attribute(css("#answer-would_buy .whisker"), "style") == "left: 55.2%; width: 16.5%;"
  expect tab.attribute(css("#answer-would_buy .others"), "style") == "left: 32.6%;"
}

test "only the shares that the weighting sets go without a margin" {
  tab = open_tab("/")
  expect tab.count(css(".margin", text: "fixed")) == 9
  tab.visit(each("/?weights=off", "/?cut=horror"))
  expect tab.count(css(".margin", text: "fixed")) == 0
}

test "a screen reader hears one person, and otherwise people" {
  tab = open_tab("/?cut=under_30.north")
  expect on_card(tab, :doubts, ".count") == ["1", "3", "1", "1"]
  expect on_card(tab, :doubts, ".sr-only") == ["person", "people", "person", "person"]
}

test "everyone else's marker leaves out those who weren't asked what was clicked" {
  tab = open_tab("/?cut=too_dear")
  expect tab.attribute(css("#answer-would_not_buy .others"), "style") == "left: 100%;"
}

test "a share that would round to nothing is under 1%, and has its count" {
  tab = open_tab("/?targets=97.1.1.1.1.1.1.1.96")
  expect (on_row(tab, :by_phone).share, on_row(tab, :by_phone).count) == ("<1%", "88")
}
