// The second half of a double click or tap, when the first has closed what lay over the village.
import test_tabs { BrowserTab, css, wait }
import ../rules/postcard
import ../rules/sketch { sketch }
import ../sound/speaker { Speaker }
import ./helpers/controls { Pointer, Spot, click_cell, middle_of, press_at }
import ./helpers/fakes { Silence }
import ./helpers/hearing { heard }
import ./helpers/opening { open_six }
import ./helpers/screen { lengths, notices }
import ./helpers/stored { is_still_six, kept }
import ./helpers/villages { six_menu_label, six_plots, song_link }

with test_tabs, Speaker = Silence {}

fn press_twice(tab: BrowserTab, target: Str, pointer: Pointer, gap: Duration) {
  spot = middle_of(tab, target)
  press_at(tab, spot, pointer)
  wait(gap)
  press_at(tab, spot, pointer)
}

fn double_click_in_menu(tab: BrowserTab, item: Str) {
  wait(1s)
  tab.click("Villages")
  press_twice(tab, item, :mouse, 120ms)
}

test "a double click in the menu builds nothing, and two quick clicks on the village both build" {
  set_time_limit(120s)
  tab = open_six(song_link, 1366, 768)
  double_click_in_menu(tab, "Copy a link to this village")
  expect (tab.copied() else "").ends_with(song_link) and is_still_six(tab)
  double_click_in_menu(tab, "Start on a bare knoll")
  expect kept(tab) == "knoll-" + "00".repeat(31)
  double_click_in_menu(tab, six_menu_label)
  expect kept(tab) == "knoll-{six_plots}"
  click_cell(tab, 14, 9)
  wait(120ms)
  click_cell(tab, 19, 9)
  expect lengths(tab) == "6 8 5"
}

test "on a phone's side, a double tap on a notice's OK builds nothing" {
  set_time_limit(120s)
  (width, height) = each((844, 390), (740, 360))
  tab = open_six(song_link, width, height, :finger)
  wait(1s)
  press_twice(tab, "OK", :finger, each(100ms, 250ms))
  expect notices(tab).is_empty() and is_still_six(tab)
}

// The ways to close something that lies over the village.
type Closing = menu_item | beside_menu | help_button | beside_help | notice_ok | notice_cross

// Opens the thing, and returns the spot at which a press closes it.
fn cover_village(tab: BrowserTab, closing: Closing) -> Spot {
  if closing is :menu_item | :beside_menu { tab.click("Villages") }
  if closing is :help_button | :beside_help { tab.click("Help") }
  wait(1s)
  target = match closing {
    :beside_menu | :beside_help => return Spot { x: 100.0, y: 150.0 }
    :menu_item => "Start on a bare knoll"
    :help_button => "Back to the village"
    :notice_ok => "OK"
    :notice_cross => "Dismiss"
  }

  tab.hover(target)
  middle_of(tab, target)
}

// Towers fill the whole sky, so House changes something wherever it's used.
fn open_towers(pointer: Pointer) -> BrowserTab {
  towers = sketch(List.filled_by(31, column => (column, 14)), hill: :knoll)
  open_six("/#{postcard.write(towers)}", 899, 320, pointer)
}

test "whatever a press closes, the tool works at that spot only after half a second" {
  set_time_limit(120s)
  (closing, pointer) = (Closing.all[each(0..Closing.all.size)], each(Pointer.mouse, :finger))
  tab = open_towers(pointer)
  spot = cover_village(tab, closing)
  press_at(tab, spot, pointer)
  expect is_still_six(tab) or closing == :menu_item
  mine = kept(tab)

  // No hand is quite steady.
  for (gap, slip) in [(50ms, 0.0), (200ms, 3.0), (240ms, -12.0)] {
    wait(gap)
    press_at(tab, Spot { ..spot, x: spot.x + slip }, pointer)
    expect kept(tab) == mine
  }

  wait(20ms)
  press_at(tab, spot, pointer)
  expect kept(tab) != mine
}

test "a quick press at another spot uses the tool, and so does the next one there" {
  set_time_limit(120s)
  pointer = each(Pointer.mouse, :finger)
  tab = open_towers(pointer)
  spot = cover_village(tab, :beside_menu)
  press_at(tab, spot, pointer)
  for drop in [30.0, 45.0] {
    before = kept(tab)
    press_at(tab, Spot { ..spot, y: spot.y - drop }, pointer)
    expect kept(tab) != before
  }
}

test "the second press doesn't strum either" {
  tab = open_six()
  tab.click("Calm")
  tab.click("Strum")
  spot = middle_of(tab, css(".wire"))
  tab.click("Villages")
  for _ in 0..2 { press_at(tab, spot, :mouse) }
  expect heard(:plucked).is_empty()
  wait(510ms)
  press_at(tab, spot, :mouse)
  expect heard(:plucked) == [6]
}
