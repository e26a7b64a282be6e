import test_tabs { css, open_tab }

with test_tabs

test "every section fits a phone" {
  set_time_limit(120s)
  tab = open_tab("/?cut=under_30.from_30.north.horror&targets=25.25.25.25.20.20.20.20.20")
  tab.resize(360, 740)
  for section in Section.all {
    tab.click(section.label)
    expect not tab.overflows_horizontally(css("html"))
  }
}

test "every section's tab is in view on a phone" {
  set_time_limit(120s)
  tab = open_tab("/")
  for width in [390, 384, 375, 360, 320] {
    tab.resize(width, 740)
    expect not tab.overflows_horizontally(css("[role=tablist]"))
  }
}

test "the exact count stays in view at the foot of the page" {
  set_time_limit(120s)
  tab = open_tab("/")
  tab.click(css("#answer-from_80k"))
  expect 0.0 <= tab.bounding_box(css(".headcount")).y <= 40.0
}

test "nothing breaks when someone clicks around at random" {
  set_time_limit(120s)
  open_tab("/?section={each(Section.all).name}").run_random_steps(25)
}

test "no section or link loses targets, whether they're in use or only typed" {
  set_time_limit(120s)
  (targets, young) = each(("", "28%"), ("18.30.23.29.34.24.20.16.6", "18%"))
  tab = open_tab("/?section=weighting&targets={targets}")
  tab.type("Islands", "9")
  tab.type("Coast", "")
  for section in Section.all {
    tab.click(section.label)
    for link in tab.texts(css("a")) {
      tab.click(link)
      tab.click(section.label)
    }

    tab.click("Weighting")
    expect tab.texts(css("#balance-age .reading"))[0] == "11.42% target {young}"
    expect (tab.value("Islands"), tab.value("Coast")) == ("9", "")
  }
}

test "tabbing along the pinned bar leaves the page where it was scrolled to" {
  set_time_limit(120s)
  tab = open_tab("/")
  tab.focus(css("#answer-from_80k"))
  tab.click("Raw")
  place = tab.bounding_box(css("main")).y
  tab.press("tab")
  expect tab.bounding_box(css("main")).y == place
}

// Going backward is what can bring a control up under the bar.
test "the keyboard scrolls for no control in the pinned bar, and leaves none hidden under it" {
  set_time_limit(120s)
  tab = open_tab("/?cut=under_30&targets=25.25.25.25.20.20.20.20.20")
  tab.resize(each(360, 1_200), 700)
  tab.focus(css("#answer-from_80k"))
  for _ in 0..30 {
    tab.press("shift+tab")
    bar = tab.bounding_box(css(".pinned"))
    expect tab.bounding_box(css(":focus")).y >= bar.y + bar.height
  }

  tab.focus("Confidence")
  place = tab.bounding_box(css("main")).y
  expect place < 0.0
  for _ in 0..tab.count(css(".pinned button")) {
    tab.press("shift+tab")
    expect tab.count(css(".pinned :focus")) == 1
    expect tab.bounding_box(css("main")).y == place
  }
}

test "raw results aren't introduced as weighted" {
  tab = open_tab("/")
  expect tab.has_text(css(".lede"), "the results are weighted")
  tab.click("Raw")
  expect not tab.has_text(css(".lede"), "the results are weighted")
}

test "every section says whether the weights are on, and never the opposite" {
  is_on = each(true, false)
  weights = if is_on { "on" } else { "off" }
  shown = open_tab("/?section={each(Section.all).name}&weights={weights}").screen()
  expect (shown.contains("are weighted") or shown.contains("Weighted share")) == is_on
  expect (shown.contains("are turned off") or shown.contains("Raw share")) == not is_on
}

test "the masthead says that answers are clicked on Results, in every section" {
  tab = open_tab("/?section={each(Section.all).name}")
  expect tab.has_text(css(".lede"), "Click any answer on Results to see what those people said")
}
