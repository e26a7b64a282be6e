import test_tabs { BrowserTab, css, open_tab, wait }
import ../reading { on_card, pinned_count }

with test_tabs

fn rake_to_older_customers(tab: BrowserTab) {
  tab.type("18–29", "18")
  tab.type("60+", "29")
  tab.click("Rake again")
}

test "new targets change the shares and margins, leave the counts, and are flagged" {
  tab = open_tab("/?section=weighting")
  rake_to_older_customers(tab)
  tab.click("Results")
  expect pinned_count(tab) == "1,200 people effective 938"
  expect on_card(tab, :pass, ".share") == ["37%", "24%", "39%"]
  expect on_card(tab, :pass, ".margin") == ["±3.3", "±2.9", "±3.2"]
  expect on_card(tab, :pass, ".count") == ["359", "261", "545"]
  tab.click("Custom targets")
  tab.click("Restore the records")
  tab.click("Results")
  expect pinned_count(tab) == "1,200 people effective 767"
  expect not tab.is_visible("Custom targets")
}

test "a mistake is explained, can't be applied, and can be cleared" {
  (entry, problem) = each(
    ("40", "These add up to 112%, and have to make 100%."),
    ("", "Each needs a whole number from 1 to 99."),
    ("0", "Each needs a whole number from 1 to 99."),
    ("28.5", "Each needs a whole number from 1 to 99."),
  )
  tab = open_tab("/?section=weighting")
  tab.type("18–29", entry)
  expect tab.texts(css("#targets-age p")) == [problem]
  expect tab.is_disabled("Rake again")
  tab.click("Restore the records")
  expect tab.value("18–29") == "28"
}

test "Back brings the earlier targets back into the form" {
  tab = open_tab("/?section=weighting")
  rake_to_older_customers(tab)
  tab.back()
  expect tab.value("18–29") == "28"
}

test "raking again in the middle of the replay starts it afresh" {
  tab = open_tab("/?section=weighting")
  tab.click("Play")
  wait(3s)
  rake_to_older_customers(tab)
  wait(3s)
  expect tab.texts(css("#balance-age .reading"))[0] == "11.42% target 18%"
}

test "half-entered targets are still there after a look at the results" {
  tab = open_tab("/?section=weighting")
  tab.type("18–29", "18")
  tab.click("Results")
  tab.click("Weighting")
  expect tab.value("18–29") == "18"
}
