// A click redraws every card, and they change height. This keeps the clicked answer where it is on
// the screen, so that a second click on the same spot lets it go.
import browser
import page
import ../rules/cut { Cut }
import ../rules/questionnaire { Answer }
import ../survey

// Blank space, in pixels, for when that would take scrolling past the page's top or its foot.
data Room { cut: Cut = Cut {}, above: F64 = 0.0, below: F64 = 0.0 }

var room = Room {}

// The room is only kept for the cut that needed it.
pub live room_above = if @room.cut == survey.cut { @room.above } else { 0.0 }
pub live room_below = if @room.cut == survey.cut { @room.below } else { 0.0 }

pub action toggle(answer: Answer) {
  restart if running

  row = "#answer-{answer.name}"
  before = page.rect(row) else panic("a clicked answer is on the page")
  @room = Room {}
  survey.toggle(answer)
  await next_draw()

  // Browsers scroll by whole pixels, and rounding the move first lets two clicks cancel exactly.
  after = page.rect(row) else return
  content = page.rect("main") else return
  move = (after.y - before.y).round()

  // This is where the page has to be scrolled to, and how far the window would then pass its foot.
  top = window.scroll_y + move
  overrun = window.inner_height - (content.y + content.height - move)
  @room = Room {
    cut: survey.cut,
    above: max(-top, 0.0),
    below: if top > 0.0 { max(overrun.ceil(), 0.0) } else { 0.0 },
  }

  await next_draw()
  window.scroll_to(top: max(top, 0.0))
}
