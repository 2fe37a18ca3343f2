// What happens when the browser refuses to store something.
import test_tabs { open_tab, wait }
import ../sound/speaker { Speaker }
import ./helpers/controls { build_on, click_cell }
import ./helpers/fakes { Silence }
import ./helpers/menu { choose, earlier_villages }
import ./helpers/opening { four_bars_shown, open_four_bars, open_six }
import ./helpers/screen { bars, houses, lengths, notice, notices }
import ./helpers/villages { long_stair_lengths, opening_lengths, six_menu_label }

with test_tabs, Speaker = Silence {}

const village_warning = "This browser won’t store your village, so it isn’t being kept."

test "a village that can't be stored gets one notice, and building goes on" {
  set_time_limit(120s)
  tab = open_six()
  tab.set_storage_full(true)
  choose(tab, "Start from Long Stair")
  expect lengths(tab) == long_stair_lengths
  expect notices(tab).size == 1 and notice(tab) == village_warning

  is_dismissed = each(false, true)
  if is_dismissed { tab.click("OK") }
  for column in [2, 5, 7] { click_cell(tab, column, 13) }
  expect houses(tab) == 20 and notices(tab).size == if is_dismissed { 0 } else { 1 }
}

test "once there's room again, the next build keeps both the village and the one set aside" {
  set_time_limit(120s)
  tab = open_six()
  tab.set_storage_full(true)
  choose(tab, "Start from Long Stair")
  tab.set_storage_full(false)
  click_cell(tab, 2, 13)
  expect notices(tab).is_empty()
  tab.reload()
  expect houses(tab) == 18 and earlier_villages(tab) == [six_menu_label]
}

test "the notice waits to be read, and returns if storage fills up again" {
  tab = open_tab("/")
  tab.click("Calm")
  tab.set_storage_full(true)
  choose(tab, "Start from Long Stair")
  expect lengths(tab) == long_stair_lengths
  wait(1m)
  tab.click("OK")
  tab.set_storage_full(false)
  choose(tab, "Start on a bare slope")
  expect notices(tab).is_empty()
  tab.set_storage_full(true)
  choose(tab, "Start from Long Stair")
  expect notices(tab).size == 1 and notice(tab) == village_warning
}

test "a tab whose village was refused doesn't later write over another tab's" {
  set_time_limit(120s)
  tab = open_tab("/")
  tab.set_storage_full(true)
  choose(tab, "Start from Long Stair")
  tab.set_storage_full(false)
  other = open_tab("/")
  build_on(other, :knoll, [0, 6])
  click_cell(tab, 2, 13)
  other.reload()
  expect lengths(other) == "6" and notice(tab) == village_warning
}

test "a song that can't be stored gets the notice, and the next edit tries again" {
  tab = open_four_bars()
  tab.set_storage_full(true)
  tab.click("Add a bar")
  expect notice(tab) == village_warning and bars(tab).size == 5
  tab.set_storage_full(false)
  tab.click("1 beat")
  expect notice(tab) == ""
  tab.reload()
  expect bars(tab) == four_bars_shown + ["Bar 5 Rest 1 beat"] and lengths(tab) == opening_lengths
}
