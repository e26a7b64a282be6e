import test_tabs { css, open_tab }

test "the weights and their cost are the same whatever the results are showing" with test_tabs {
  tab = open_tab("/?section=weighting{each("", "&cut=horror.north", "&weights=off")}")
  expect tab.texts(css(".weights dd")) == ["1,200 → 767", "±2.8 → ±3.5", "1.56"]
  expect tab.texts(css("#weight-under_30-islands")) == ["×4.23 4 people"]
  expect tab.texts(css("#weight-from_60-coast")) == ["×0.32 212 people"]
}

test "a weight has two decimals, or four if it's tiny" with test_tabs {
  tab = open_tab("/?section=weighting&targets=97.1.1.1.1.1.1.1.96")
  expect tab.texts(css("#weight-under_30-islands strong")) == ["×279.37"]
  expect tab.texts(css("#weight-under_30-capital strong")) == ["×0.23"]
  expect tab.texts(css("#weight-from_60-capital strong")) == ["×0.0005"]
}
