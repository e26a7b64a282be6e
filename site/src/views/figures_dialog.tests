import test_tabs { css, open_tab }

with test_tabs

test "a card's figures are given in full, with the sum that leads to each base" {
  tab = open_tab("/?cut=under_30")
  tab.click("Figures for Films")
  expect tab.texts(css("dialog tbody tr > *"))[..8]
    == ["Action", "99", "74.4%", "74.9%", "66.7–81.6%", "389", "44.2%", "▲ Clearly higher"]
  expect tab.texts(css(".bases p"))[0]
    == "This group: 137 people − 0 not asked − 4 skipped = a base of 133, "
      + "as precise as 126 of equal weight."
  expect tab.texts(css(".bases p"))[1]
    .starts_with("Everyone else: 1,063 people − 0 not asked − 26 ")
  tab.press("escape")
  expect tab.count(css("dialog")) == 0
}

test "with nobody else to compare, those columns are left out" {
  tab = open_tab("/")
  tab.click("Figures for Monthly pass")
  expect tab.texts(css("dialog tbody tr > *"))[..6]
    == ["Yes", "359", "30.8%", "41.4%", "37.8–45.1%", "Maybe"]
}

test "the intervals follow the chosen confidence" {
  tab = open_tab("/?confidence=99")
  tab.click("Figures for Monthly pass")
  expect tab.is_visible("99% interval") and tab.is_visible("36.7–46.2%")
}
