// Keeps a control under the finger that pressed it, by scrolling the page as far as it has moved.
import browser
import page
import ../state/town

// This is a port so that a test that has no use for a layout needn't measure one.
pub port Steadier {
  // Call this before the press changes anything.
  hold(id: Str)
}

pub data Scrolling {}

pub Scrolling is Steadier {
  fn hold(self, id: Str) { hold_still("#{id}") }
}

// Where the page can't scroll that far, it's given room above the bars or at its foot, in pixels.
pub var room_above = 0.0
pub var room_below = 0.0

action hold_still(selector: Text) {
  restart if running

  pressed = page.rect(selector) else return
  await next_draw()
  moved = page.rect(selector) else return

  // The room that's there already is given back first.
  scroll = window.scroll_y + moved.y - pressed.y - @room_above
  page_height = (page.rect("main") else return).height - @room_above - @room_below
  @room_above = max(-scroll, 0.0)
  @room_below = if scroll > 0.0 {
    max(scroll + window.inner_height - page_height, 0.0).ceil()
  } else {
    0.0
  }

  await next_draw()
  if page.rect(selector) is some(settled) { window.scroll_by(0, settled.y - pressed.y) }
}

task give_back_room {
  run while town.song.bars.is_empty()

  @room_above = 0.0
  @room_below = 0.0
}
