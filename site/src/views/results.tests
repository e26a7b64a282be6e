// How a cut changes the cards, and who they compare it with.
import test_tabs { css, open_tab }
import ../reading { ShownRow, on_card, on_row, pick, pinned_count }

with test_tabs

test "clicking an answer recuts the other questions, and marks the clear differences" {
  tab = open_tab("/")
  pick(tab, :under_30)
  expect on_card(tab, :pass, ".share") == ["64%", "26%", "11%"]
  expect on_card(tab, :pass, ".margin") == ["±8.7", "±8.3", "±6.8"]
  expect on_card(tab, :pass, ".count") == ["85", "35", "13"]
  expect on_card(tab, :pass, ".mark") == ["▲ vs 33%", "", "▼ vs 43%"]
  expect on_card(tab, :pass, ".compared") == ["Compared with 1,032 others who answered."]
  expect on_card(tab, :age, ".share") == ["28%", "30%", "23%", "19%"]
  expect on_card(tab, :age, "[aria-pressed=true] .label") == ["18–29"]
}

test "41 islanders are enough for marks only until their weights are counted" {
  tab = open_tab("/?cut=islands&weights=off")
  expect on_card(tab, :pass, ".mark") == ["▼ vs 31%", "", "▲ vs 46%"]
  tab.click("Weighted")
  expect pinned_count(tab) == "41 people effective 28"
  expect tab.texts(css(".mark")).all(mark => mark.is_empty())
  expect on_card(tab, :pass, ".count") == ["6", "9", "26"]
}

test "people put off by the price are compared with those put off by something else" {
  tab = open_tab("/")
  pick(tab, :too_dear)
  expect on_card(tab, :age, ".compared") == ["Compared with 381 others who answered."]
  expect on_row(tab, :under_30)
    == ShownRow { label: "18–29", share: "17%", margin: "±11.9", count: "9", mark: "▲ vs 3%" }
  expect on_row(tab, :from_60)
    == ShownRow { label: "60+", share: "29%", margin: "±9.7", count: "85", mark: "▼ vs 43%" }
  expect on_card(tab, :pass, ".share") == ["0%", "0%", "100%"]
  expect on_card(tab, :pass, ".mark") == ["", "", ""]
  tab.click("Raw")
  expect (on_row(tab, :under_30).share, on_row(tab, :from_60).share) == ("6%", "55%")
  expect on_card(tab, :age, ".mark") == ["▲ vs 1%", "", "", "▼ vs 65%"]
}

test "people who skipped the clicked question aren't among the others" {
  tab = open_tab("/?cut=from_80k")
  expect on_card(tab, :pass, ".base strong") == ["Base: 164 answered"]
  expect on_card(tab, :pass, ".compared") == ["Compared with 774 others who answered."]
  tab.click("Figures for Monthly pass")
  expect tab.texts(css("dialog tbody tr > *"))[5..7] == ["233", "40.3%"]
}

test "each card leaves people out by its own cut" {
  tab = open_tab("/?cut=too_dear.under_25k")
  expect on_card(tab, :income, ".compared") == ["Compared with 305 others who answered."]
  expect (on_row(tab, :from_25k).share, on_row(tab, :from_25k).mark) == ("20%", "▼ vs 40%")
  expect on_card(tab, :doubts, ".compared") == ["Compared with 286 others who answered."]
  expect (on_row(tab, :too_dear).share, on_row(tab, :too_dear).mark) == ("48%", "▲ vs 28%")
}

test "a group with nobody left to compare has no marks, and its shares aren't fixed" {
  tab = open_tab("/?cut=very_easy.fairly_easy.fairly_hard.very_hard")
  expect tab.texts(css(".mark")).all(mark => mark.is_empty())
  expect tab.count(css(".answer .others")) == 0
  expect (on_row(tab, :under_30).share, on_row(tab, :under_30).count) == ("44%", "87")
  expect (on_row(tab, :from_30).share, on_row(tab, :from_30).margin) == ("38%", "±6.2")
  expect tab.count(css(".margin", text: "fixed")) == 0
  tab.click("Figures for Age")
  expect not tab.has_text(css("dialog"), "fixed")
}

test "a cut that takes in all 1,200 keeps its fixed shares, and needs no warning" {
  tab = open_tab("/?cut=under_30.from_30.from_45.from_60")
  expect tab.count(css("button .margin", text: "fixed")) == 9
  expect tab.texts(css(".combined .margin")) == ["fixed"]
  expect tab.count(css(".warning")) == 0
}
