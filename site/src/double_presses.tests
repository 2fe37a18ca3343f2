// The second half of a double click or tap, when the first has closed what lay over the village.
import test_tabs { BrowserTab, css, wait }
import ./player {
  Pointer, Silence, Spot, click_cell, is_still_six, kept, lengths, middle_of, notices,
  open_over_six, press_at, six, six_plots, song_link,
}
import ./sound/speaker { Speaker }

with test_tabs, Speaker = Silence {}

fn press_twice(tab: BrowserTab, target: Str, pointer: Pointer, gap: Duration) {
  spot = middle_of(tab, target)
  press_at(tab, spot, pointer)
  wait(gap)
  press_at(tab, spot, pointer)
}

fn double_click_in_menu(tab: BrowserTab, item: Str) {
  wait(1s)
  tab.click("Villages")
  press_twice(tab, item, :mouse, 120ms)
}

test "a double click in the menu builds nothing, and two quick clicks on the village both build" {
  set_time_limit(120s)
  tab = open_over_six(song_link, 1366, 768)
  double_click_in_menu(tab, "Copy a link to this village")
  expect (tab.copied() else "").ends_with(song_link) and is_still_six(tab)
  double_click_in_menu(tab, "Start on a bare knoll")
  expect kept(tab) == "knoll-" + "00".repeat(31)
  double_click_in_menu(tab, six)
  expect kept(tab) == "knoll-{six_plots}"
  click_cell(tab, 14, 9)
  wait(120ms)
  click_cell(tab, 19, 9)
  expect lengths(tab) == "6 8 5"
}

test "on a phone's side, a double tap on a notice's OK builds nothing" {
  set_time_limit(120s)
  (width, height) = each((844, 390), (740, 360))
  tab = open_over_six(song_link, width, height, :finger)
  wait(1s)
  press_twice(tab, "OK", :finger, each(100ms, 250ms))
  expect notices(tab).is_empty() and is_still_six(tab)
}
