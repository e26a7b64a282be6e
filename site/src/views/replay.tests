import test_tabs { BrowserTab, css, open_tab, wait }
import ../reading { on_card }

with test_tabs

fn ages(tab: BrowserTab) -> List<Text> { tab.texts(css("#balance-age strong")) }

test "each step matches one question and disturbs the other" {
  tab = open_tab("/?section=weighting")
  expect ages(tab) == ["11.42%", "17.50%", "27.00%", "44.08%"]
  expect tab.attribute(css("#balance-age .balance:last-child .bar"), "style") == "width: 44.08%;"
  expect tab.attribute(css("#balance-age .balance:last-child .goal"), "style") == "left: 19%;"
  tab.type("Step", "1")
  expect (tab.count(css("#balance-age .met")), tab.count(css("#balance-region .met"))) == (4, 0)
  expect tab.texts(css("#balance-region .reading"))[0] == "27.73% target 34%"
  tab.type("Step", "2")
  expect ages(tab) == ["28.99%", "30.99%", "22.06%", "17.96%"]
  expect tab.is_visible(
    "Step 2 of 6 scales each region to its target. That nudges the ages out again."
  )
}

test "playing runs to the end, and playing again starts over" {
  tab = open_tab("/?section=weighting")
  tab.click("Play")
  wait(20s)
  expect tab.value("Step") == "6" and tab.count(css(".met")) == 9
  tab.click("Play")
  wait(1s)
  tab.click("Pause")
  wait(20s)
  expect tab.value("Step") == "1"
}

test "moving the slider stops the playing, and a half-played raking doesn't reach the results" {
  tab = open_tab("/?section=weighting")
  tab.click("Play")
  tab.type("Step", "1")
  wait(20s)
  expect tab.value("Step") == "1"
  tab.click("Results")
  expect on_card(tab, :region, ".share") == ["34%", "24%", "20%", "16%", "6%"]
}

test "the dots start out equal, and grow with each step's weights" {
  tab = open_tab("/?section=weighting")
  young_person = css("circle.age-under_30:first-of-type")
  expect tab.attribute(young_person, "r") == "2.16"

  // The area grows by 28 / 11.42, so the radius grows by the root of that.
  tab.type("Step", "1")
  expect tab.attribute(young_person, "r") == "3.38"
}

// One dot in every fifty, which takes in all four ages.
fn radii(tab: BrowserTab) -> List<Text?> {
  List.filled_by(
    24,
    index => tab.attribute(css(".crowd circle:nth-of-type({1 + index * 50})"), "r"),
  )
}

test "the replay ends on the dots that the results have" {
  tab = open_tab(each("/", "/?targets=5.10.15.70.10.10.10.30.40"))
  in_use = radii(tab)
  tab.click("Weighting")
  expect radii(tab) != in_use
  tab.click("Play")
  wait(20s)
  expect radii(tab) == in_use
}

test "the replay says what each step does, from before the first to the last" {
  tab = open_tab("/?section=weighting")
  narration = css(".narration")
  expect tab.texts(narration)
    == ["Before raking, everyone counts once, and the shares miss their targets."]
  tab.type("Step", "1")
  expect tab.texts(narration)
    == ["Step 1 of 6 scales each age to its target. The regions are still off."]
  tab.type("Step", "6")
  expect tab.texts(narration) == [
    "Step 6 of 6 scales each region to its target. Now both match, and these are the final weights.",
  ]
  expect tab.texts(css("#balance-age .reading"))[0] == "28.00% ✓ matches"
}
