import test_tabs { css, open_tab }
import ../reading { on_card }

with test_tabs

test "each answer has its weighted share, its margin and its exact count" {
  tab = open_tab("/")
  expect on_card(tab, :pass, ".share") == ["41%", "25%", "34%"]
  expect on_card(tab, :pass, ".margin") == ["±3.6", "±3.2", "±3.5"]
  expect on_card(tab, :pass, ".count") == ["359", "261", "545"]
  expect on_card(tab, :pass, ".base li") == ["Base: 1,165 answered (effective 744)", "35 skipped"]
}

test "a follow-up's base is only the people who were asked it and answered" {
  tab = open_tab("/")
  expect on_card(tab, :app, ".instructions") == ["Asked only after “In the app” in Q5."]
  expect on_card(tab, :app, ".share") == ["43%", "39%", "14%", "4%"]
  expect on_card(tab, :app, ".base li")
    == ["Base: 321 answered (effective 246)", "9 skipped", "870 not asked"]
}

test "a question with several answers has shares of people, which pass 100%" {
  tab = open_tab("/")
  expect on_card(tab, :films, ".share") == ["53%", "53%", "46%", "25%", "32%", "18%"]
}
