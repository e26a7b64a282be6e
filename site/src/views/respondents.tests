import test_tabs { css, open_tab }
import ../reading { pick }

with test_tabs

test "a person's weight is the same before and after a cut" {
  tab = open_tab("/?section=respondents")
  expect tab.texts(css(".weight"))[..3] == ["0.4421", "0.4502", "2.0548"]
  tab.click("Results")
  pick(tab, :from_30)
  tab.click("Respondents")
  expect tab.texts(css("tbody button"))[0] == "No. 3"
  expect tab.texts(css(".weight"))[0] == "2.0548"
}

test "a form tells a skipped question from one that was never asked" {
  tab = open_tab("/?section=respondents")
  tab.click("No. 2")
  expect tab.texts(css("dialog dd")) == [
    "60+", "Yes", "Not asked", "On the website", "Not asked", "Drama, Family", "Tea or coffee",
    "Skipped", "Excellent", "Cheaper tickets", "Valleys", "Under £25,000",
  ]
  tab.click("Close")
  expect tab.count(css("dialog")) == 0
}

test "an empty group says so" {
  tab = open_tab("/?section=respondents&cut=under_30.by_phone")
  expect tab.is_visible("Nobody gave all of these answers.")
}

test "a respondent is found by their number, as the table writes it" {
  tab = open_tab("/?section=respondents")
  tab.type("Search", "No. 1001")
  tab.press("enter")
  expect tab.texts(css("tbody button")) == ["No. 1001"]
}
