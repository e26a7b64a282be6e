import test_tabs { BrowserTab, css, open_blank_tab, open_tab, wait }
import ../rules/questionnaire { Answer, Question }

with test_tabs

fn row(answer: Answer) -> Text { css("#answer-{answer.name}") }

// How far the answer's middle is from the top of the window.
fn middle(tab: BrowserTab, answer: Answer) -> F64 {
  box = tab.bounding_box(row(answer))
  box.y + box.height / 2.0
}

// The pinned bar is always in view, so the wheel can be turned over it from anywhere.
fn scroll(tab: BrowserTab, pixels: F64) { tab.scroll_by(css(".headcount"), 0.0, pixels) }

fn phone_with(answer: Answer, at: F64) -> BrowserTab {
  tab = open_blank_tab()
  tab.add_touch_screen()
  tab.resize(390, 800)
  tab.visit("/")
  scroll(tab, middle(tab, answer) - at)
  expect middle(tab, answer).is_near(at, 1.0)
  tab
}

test "on a phone, tapping the same spot again lets the answer go" {
  set_time_limit(120s)
  tab = phone_with(:from_25k, 400.0)
  for answer in [Answer.under_25k, :from_25k, :from_25k] {
    tab.tap(row(answer))
    wait(1s)
    expect middle(tab, :from_25k).is_near(400.0, 2.0)
  }

  expect tab.address() == "/?cut=under_25k"
}

test "a first tap leaves its answer where it was" {
  set_time_limit(120s)
  tab = phone_with(:excellent, 400.0)
  tab.tap(row(:excellent))
  expect tab.address() == "/?cut=excellent"
  expect middle(tab, :excellent).is_near(400.0, 2.0)
}

test "at the foot of the page, an answer that's let go is still under the pointer" {
  set_time_limit(120s)
  tab = open_tab("/?cut=capital.coast")
  tab.resize(1_400, 900)
  scroll(tab, 10_000.0)
  place = middle(tab, :coast)
  tab.point_at(row(:coast), 20.0, 20.0)
  for address in ["/?cut=capital", "/?cut=capital.coast"] {
    tab.pointer_down()
    tab.pointer_up()
    wait(1s)
    expect tab.address() == address
    expect middle(tab, :coast).is_near(place, 2.0)
  }
}

test "at the top of the page, an answer is held by blank space, which goes with its cut" {
  set_time_limit(120s)
  tab = open_tab("/")
  tab.resize(1_400, 1_500)
  usual = tab.bounding_box(css("#question-age")).y
  tab.visit("/?cut=from_30.would_buy.very_hard")
  place = middle(tab, :very_hard)
  tab.click(row(:very_hard))
  expect middle(tab, :very_hard).is_near(place, 2.0)
  expect tab.bounding_box(css("#question-age")).y > usual + 2.0
  tab.click("Show everyone")
  expect tab.bounding_box(css("#question-age")).y == usual
}

// One answer from each card that has any in view, clear of the pinned bar.
fn answers_in_view(tab: BrowserTab, height: Int) -> List<Answer> {
  bar = tab.bounding_box(css(".pinned"))
  boxes = tab.bounding_boxes(css("button.answer"))
  var found = Map<Question, Answer>()
  for index, answer in Question.all.flat_map(question => question.answers()) {
    box = boxes[index]
    if box.y >= bar.y + bar.height + 20.0 and box.y + box.height <= F64(height) {
      found[answer.question] = answer
    }
  }

  found.values()
}

// The top and the foot matter most, since the page can't be scrolled past them.
test "however the page is scrolled, an answer stays put, and a second click undoes the first" {
  set_time_limit(120s)
  (width, height) = each((390, 900), (800, 1_300), (1_400, 900))
  tab = open_tab(each("/", "/?cut=from_30.from_45.would_buy.valleys.islands.from_50k.from_80k"))
  cut = tab.texts(css(".chips"))
  tab.resize(width, height)
  for pixels in [0.0, 900.0, 10_000.0] {
    scroll(tab, pixels)
    answers = answers_in_view(tab, height)
    expect not answers.is_empty()
    for answer in answers {
      before = tab.bounding_box(row(answer))
      tab.point_at(row(answer), 20.0, 20.0)
      for is_undone in [false, true] {
        tab.pointer_down()
        tab.pointer_up()
        after = tab.bounding_box(row(answer))
        expect after.x.is_near(before.x, 2.0) and after.y.is_near(before.y, 2.0)
        expect (tab.texts(css(".chips")) == cut) == is_undone
      }
    }
  }
}
