// Using the page as a person would. A step that points needs a layout, so it moves its test to
// Chromium, which is slower. One that uses the keys or names a button doesn't.
import test_tabs { BrowserTab, css }
import ../../rules/village { Hill }
import ./menu { choose }

// Plots are 40 units apart in the picture, and rows are 36.
pub fn aim(tab: BrowserTab, column: Int, row: Int) {
  tab.point_at(css("#village"), F64(40 + 40 * column), F64(598 - 36 * row))
}

pub fn click_cell(tab: BrowserTab, column: Int, row: Int) {
  aim(tab, column, row)
  tab.pointer_down()
  tab.pointer_up()
}

// Starts on a bare hill, and raises a roof in row 9 of each of these columns.
pub fn build_on(tab: BrowserTab, hill: Hill, columns: [Int]) {
  choose(tab, "Start on a bare {hill.name}")
  for column in columns { click_cell(tab, column, 9) }
}

// Uses a tool by the keys. The first arrow aims at column 15, row 7.
pub fn use_at(tab: BrowserTab, tool: Str, column: Int, row: Int) {
  tab.click(tool)
  tab.press_in(css("#village"), "up")
  for _ in 0..(column - 15).abs() {
    tab.press(if column < 15 { "left" } else { "right" })
  }

  for _ in 0..(row - 7).abs() {
    tab.press(if row < 7 { "down" } else { "up" })
  }

  tab.press("enter")
  tab.press("escape")
}

pub fn take_down(tab: BrowserTab, column: Int, row: Int) { use_at(tab, "Remove", column, row) }

// The first bar is number 1.
pub fn pick_bar(tab: BrowserTab, number: Int) { tab.click(css("#bar-{number - 1}")) }

// In pixels, from the window's top left corner.
pub data Spot { x: F64, y: F64 }
pub type Pointer = mouse | finger

pub fn middle_of(tab: BrowserTab, target: Str) -> Spot {
  box = tab.bounding_box(target)
  Spot { x: box.x + box.width / 2.0, y: box.y + box.height / 2.0 }
}

// Presses whatever is at that spot.
pub fn press_at(tab: BrowserTab, spot: Spot, pointer: Pointer) {
  top = css(if tab.is_visible(css("dialog")) { "dialog" } else { "html" })
  box = tab.bounding_box(top)
  (x, y) = (spot.x - box.x, spot.y - box.y)
  if pointer == :finger {
    tab.finger_down(top, x, y)
    tab.finger_up()
  } else {
    tab.point_at(top, x, y)
    tab.pointer_down()
    tab.pointer_up()
  }
}
