// Keeps a control under the finger that pressed it, by scrolling the page as far as it has moved.
import browser
import page
import ../state/town

// This is a port so that a test that has no use for a layout needn't measure one.
pub port Steadier {
  // Call this before the press changes anything.
  hold(id: Str)
}

pub data Scrolling {}

pub Scrolling is Steadier {
  fn hold(self, id: Str) { hold_still("#{id}") }
}

// Where the page can't scroll that far, it's given room above the bars or at its foot, in pixels.
pub var room_above = 0.0
pub var room_below = 0.0

// The control is measured three times, since the press moves it, and then so may the room.
action hold_still(selector: Text) {
  restart if running

  pressed = page.rect(selector) else return
  await next_draw()
  moved = page.rect(selector) else return
  whole_page = page.rect("main") else return
  make_room(window.scroll_y + moved.y - pressed.y, whole_page.height)

  await next_draw()
  settled = page.rect(selector) else return
  window.scroll_by(0, settled.y - pressed.y)
}

// Leaves just the room that lets the page scroll this far down. Both numbers were measured with the
// last press's room in place, so that's taken off first.
fn make_room(scroll: F64, page_height: F64) {
  window_top = scroll - @room_above
  page_foot = page_height - @room_above - @room_below

  // The room is whatever part of the window would lie above the page, or below it. A window that
  // isn't scrolled may show more than the whole page, so it needs none below.
  overhang = window_top + window.inner_height - page_foot
  @room_above = max(-window_top, 0.0)
  @room_below = if window_top > 0.0 { max(overhang, 0.0).ceil() } else { 0.0 }
}

// With no bars, there's nothing left to hold still.
task give_back_room {
  run while town.song.bars.is_empty()

  @room_above = 0.0
  @room_below = 0.0
}
