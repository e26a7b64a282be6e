import test_tabs { css, open_tab }
import ./by_hand { percent_by_hand }
import ./reading { csv_lines, csv_rows, download, on_card }

fn total_weight(rows: [List<Text>]) -> Int {
  rows.sum(row => row[1].replace(".", "").to_int() else panic("a weight is a number"))
}

test "every card's shares and counts can be worked out again from the download" with test_tabs {
  tab = open_tab("/?section=respondents&cut=horror")
  rows = csv_rows(download(tab, "Download 178 people"))
  expect rows.size == 1 + 178
  tab.click("Results")
  for question in Question.all.filter(it => it != :films) {
    at = rows[0].find(question.topic) else panic("each question has a column")
    base = rows[1..].filter(row => row[at] != "Skipped" and row[at] != "Not asked")
    parts = question.answers().map(answer => {
      base.filter(row => row[at].split_text(", ").any(label => label == answer.label))
    })

    expect on_card(tab, question, ".count") == parts.map(part => "{part.size}")
    expect on_card(tab, question, ".share")
      == parts.map(part => percent_by_hand(total_weight(part), total_weight(base)))
  }
}

fn table_lines(settings: Str) -> List<Text> {
  csv_lines(download(open_tab("/?section=tables&{settings}"), "Download tables"))
}

test "the tables' download has a line for each cell" with test_tabs {
  lines = table_lines("")
  expect lines.size == 1 + 240
  expect lines[..3] == [
    "\u{feff}Question,Answer,Columns by,Column,Letter,Share,Margin,People,Base,Effective,Skipped,"
      + "Not asked,Mark,Cut,Weights,Confidence",
    "Monthly pass,Yes,Age,Total,,41.4,3.7,359,1165,744,35,0,,Everyone,Customer records,95",
    "Monthly pass,Yes,Age,18–29,A,63.9,8.7,85,133,126,4,0,BCD,Everyone,Customer records,95",
  ]
  expect lines.has(
    "Why no pass,Costs too much,Age,18–29,A,75.0,28.6,9,12,11,1,124,not tested,"
      + "Everyone,Customer records,95"
  )
  expect lines.count(line => line.starts_with("Region,Capital,Age,Total,,34.0,fixed,")) == 1
}

test "columns that share people are downloaded with words for their arrows" with test_tabs {
  lines = table_lines("columns=films")
  expect lines.size == 1 + 322
  expect lines.has(
    "Monthly pass,Yes,Films,Horror,,56.7,8.3,88,175,139,3,0,higher,Everyone,Customer records,95"
  )
}

test "an empty base is downloaded with no share and no margin" with test_tabs {
  expect table_lines("columns=pass").has(
    "Why no pass,Costs too much,Monthly pass,Yes,A,,,0,0,0,0,359,not tested,"
      + "Everyone,Customer records,95"
  )
}

test "each line has its own table's cut, and the weights and confidence in use" with test_tabs {
  (weights, described) = each(
    ("off", "Raw"),
    (
      "on",
      "Age: 18–29 18%, 30–44 30%, 45–59 23%, 60+ 29%, and "
        + "Region: Capital 34%, North 24%, Coast 20%, Valleys 16%, Islands 6%",
    ),
  )
  tab = open_tab(
    "/?section=tables&columns=region&cut=under_30.would_buy.capital&confidence=99"
      + "&targets=18.30.23.29.34.24.20.16.6&weights={weights}"
  )
  rows = csv_rows(download(tab, "Download tables"))[1..]
  expect rows.size == 47 * 6
  for row in rows {
    cut = match row[0] {
      "Age" => "Monthly pass: Yes"
      "Monthly pass" => "Age: 18–29"
      else => "Age: 18–29, and Monthly pass: Yes"
    }

    expect row[13..] == [cut, described, "99"]
  }
}

test "the download has the page's margins, counts and marks, in order" with test_tabs {
  tab = open_tab("/?section=tables&confidence=90&columns={each("region", "snacks")}")
  rows = csv_rows(download(tab, "Download tables"))[1..]
  expect rows.map(row => row[6]) == tab.texts(css(".margin")).map(it => it.replace("±", ""))
  expect rows.map(row => row[7]) == tab.texts(css(".count")).map(it => copy it.cut(' ').0)
  expect rows.count(row => row[12] == "not tested") == tab.count(css(".shaded"))
  expect rows.map(row => row[12]).filter(mark => mark != "" and mark != "not tested")
    == tab.texts(css(".mark")).map(it => it.replace("▲", "higher").replace("▼", "lower"))
}

test "a combined row is downloaded after its question's answers, and changes no other line"
    with test_tabs {
  lines = table_lines("cut=would_buy.might_buy")[1..]
  expect lines.size == 245
  expect lines[15..17] == [
    "Monthly pass,Yes or Maybe,Age,Total,,66.4,3.5,620,1165,744,35,0,,Everyone,Customer records,95",
    "Monthly pass,Yes or Maybe,Age,18–29,A,89.5,6.8,120,133,126,4,0,BCD,"
      + "Everyone,Customer records,95",
  ]
  expect lines[..15] == table_lines("")[1..16]
}

test "tables.csv has a combined row that counts people once, with its own arrows" with test_tabs {
  file = download(open_tab("/?section=tables&columns=snacks&cut=action.comedy"), "Download tables")
  expect file.name == "tables.csv"
  expect csv_lines(file).has(
    "Films,Action or Comedy,Snacks,Total,,78.2,3.1,853,1170,748,30,0,,Everyone,Customer records,95"
  )
  expect csv_lines(file).has(
    "Films,Action or Comedy,Snacks,Tea or coffee,,70.5,6.4,230,337,218,6,0,lower,"
      + "Everyone,Customer records,95"
  )
}

test "respondents.csv has its headings, and then each person's weight and form" with test_tabs {
  file = download(open_tab("/?section=respondents&cut=weekly.islands"), "Download 1 person")
  expect file.name == "respondents.csv"
  expect csv_lines(file) == [
    "\u{feff}Respondent,Weight,Age,Monthly pass,Why no pass,Booking,Using the app,Films,Snacks,"
      + "Visits,Last visit,One change,Region,Income",
    `339,4.2340,18–29,Yes,Not asked,In the app,Fairly easy,"Action, Horror",`
      + `"Popcorn, Wine or beer",Most weeks,Fair,Skipped,Islands,"£25,000–£49,999"`,
  ]
}
