import test_tabs { BrowserTab, css, open_blank_tab, open_tab, wait }
import ../rules/questionnaire { Answer }

with test_tabs

fn row(answer: Answer) -> Text { css("#answer-{answer.name}") }

// How far the answer's middle is from the top of the window.
fn middle(tab: BrowserTab, answer: Answer) -> F64 {
  box = tab.bounding_box(row(answer))
  box.y + box.height / 2.0
}

// The pinned bar is always in view, so the wheel can be turned over it from anywhere.
fn scroll(tab: BrowserTab, pixels: F64) { tab.scroll_by(css(".headcount"), 0.0, pixels) }

fn phone_with(answer: Answer, at: F64) -> BrowserTab {
  tab = open_blank_tab()
  tab.add_touch_screen()
  tab.resize(390, 800)
  tab.visit("/")
  scroll(tab, middle(tab, answer) - at)
  expect middle(tab, answer).is_near(at, 1.0)
  tab
}

test "on a phone, tapping the same spot again lets the answer go" {
  set_time_limit(120s)
  tab = phone_with(:from_25k, 400.0)
  for answer in [Answer.under_25k, :from_25k, :from_25k] {
    tab.tap(row(answer))
    wait(1s)
    expect middle(tab, :from_25k).is_near(400.0, 2.0)
  }

  expect tab.address() == "/?cut=under_25k"
}

test "a first tap leaves its answer where it was" {
  set_time_limit(120s)
  tab = phone_with(:excellent, 400.0)
  tab.tap(row(:excellent))
  expect tab.address() == "/?cut=excellent"
  expect middle(tab, :excellent).is_near(400.0, 2.0)
}

test "at the foot of the page, an answer that's let go is still under the pointer" {
  set_time_limit(120s)
  tab = open_tab("/?cut=capital.coast")
  tab.resize(1_400, 900)
  scroll(tab, 10_000.0)
  place = middle(tab, :coast)
  tab.point_at(row(:coast), 20.0, 20.0)
  for address in ["/?cut=capital", "/?cut=capital.coast"] {
    tab.pointer_down()
    tab.pointer_up()
    wait(1s)
    expect tab.address() == address
    expect middle(tab, :coast).is_near(place, 2.0)
  }
}
