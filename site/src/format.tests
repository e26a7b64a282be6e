import test_tabs { css, open_tab }
import ./reading { in_cell, on_card, on_row }

test "a card and a table round an exact half up" with test_tabs {
  tab = open_tab("/?weights=off&cut=from_30.valleys")
  shares = [Answer.comedy, :drama, :family, :documentary].map(answer => on_row(tab, answer)[0])
  expect shares == ["58%", "48%", "43%", "13%"]
  tab.click("Tables")
  expect in_cell(tab, :comedy, 2)[0] == "58%"
  tab.visit("/?weights=off&cut=from_60.excellent")
  expect on_card(tab, :doubts, ".base strong") == ["Base: 160 answered"]
  expect (on_row(tab, :too_few_visits)[0], on_row(tab, :too_few_visits)[2]) == ("58%", "92")
}

test "Figures rounds an exact half up" with test_tabs {
  (answers, topic, label, count, share) = each(
    ("from_60.excellent", "Why no pass", "Wouldn't use it enough", "92", "57.5%"),
    ("from_60.excellent", "Why no pass", "Dislike subscriptions", "102", "63.8%"),
    ("rarely", "Films", "Comedy", "123", "51.3%"),
    ("rarely", "Films", "Action", "93", "38.8%"),
  )
  tab = open_tab("/?weights=off&cut={answers}")
  tab.click("Figures for {topic}")
  cells = tab.texts(css("dialog tbody tr > *"))
  at = cells.find(label) else panic("each answer has a row")
  expect cells[at..at + 3] == [label, count, share]
}

test "the tables' download rounds an exact half up" with test_tabs {
  tab = open_tab("/?section=tables&columns=wish&weights=off&cut=monthly")
  tab.click("Download tables")
  line =
    tab.downloads()[0].text().lines().first_where(it => it.contains("Sweets,One change,Better"))
  expect line?.trim()
    == "Snacks,Sweets,One change,Better seats,B,28.8,10.7,23,80,80,3,0,,Visits: Most months,Raw,95"
}
