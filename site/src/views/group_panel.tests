import test_tabs { BrowserTab, css, open_tab }
import ../reading { pick }

with test_tabs

// The innermost dot is a young person in the capital, and the outermost is an old islander.
fn end_radii(tab: BrowserTab) -> List<Text?> {
  ["first", "last"].map(end => tab.attribute(css(".crowd circle:{end}-of-type"), "r"))
}

test "a cut dims everyone else and resizes nobody" {
  tab = open_tab("/")
  radii = end_radii(tab)
  expect radii[0] != radii[1]
  pick(tab, :under_30)
  expect tab.count(css("circle.dimmed")) == 1_200 - 137
  expect tab.count(css("circle.dimmed.age-under_30")) == 0
  expect end_radii(tab) == radii
  expect tab.texts(css(".group dd")) == ["11%", "28%", "±8.5"]
}

test "without weights, everyone is the same size" {
  tab = open_tab("/?cut=under_30&weights=off")
  expect end_radii(tab) == ["2.16", "2.16"]
  expect tab.texts(css(".group dd")) == ["11%", "11%", "±8.3"]
}

test "an empty group has no margin" {
  expect open_tab("/?cut=under_30.by_phone").texts(css(".group dd")) == ["0%", "0%", "–"]
}
