import test_tabs { css, open_tab }

with test_tabs

test "every section fits a phone" {
  set_time_limit(120s)
  tab = open_tab("/?cut=under_30.from_30.north.horror&targets=25.25.25.25.20.20.20.20.20")
  tab.resize(360, 740)
  for section in Section.all {
    tab.click(section.label)
    expect not tab.overflows_horizontally(css("html"))
  }
}

test "the exact count stays in view at the foot of the page" {
  set_time_limit(120s)
  tab = open_tab("/")
  tab.click(css("#answer-from_80k"))
  expect 0.0 <= tab.bounding_box(css(".headcount")).y <= 40.0
}

test "nothing breaks when someone clicks around at random" {
  set_time_limit(120s)
  open_tab("/?section={each(Section.all).name}").run_random_steps(25)
}
