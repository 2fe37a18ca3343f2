import test_tabs { css, open_tab, wait }
import ./helpers/player {
  Silence, choose, click_cell, earlier_villages, lengths, notice, notices, open_six, six,
}
import ../sound/speaker { Speaker }

with test_tabs, Speaker = Silence {}

const long_stair = "18 9 16 12 5 3 4"
const village_warning = "This browser won’t store your village, so it isn’t being kept."

test "a village that can't be stored gets one notice, and building goes on" {
  set_time_limit(120s)
  tab = open_six()
  tab.set_storage_full(true)
  choose(tab, "Start from Long Stair")
  expect lengths(tab) == long_stair
  expect notices(tab).size == 1 and notice(tab).starts_with(village_warning)

  is_dismissed = each(false, true)
  if is_dismissed { tab.click("OK") }
  for column in [2, 5, 7] { click_cell(tab, column, 13) }
  expect tab.count(css(".house")) == 20 and notices(tab).size == if is_dismissed { 0 } else { 1 }
}

test "once there's room again, the next build keeps both the village and the one set aside" {
  set_time_limit(120s)
  tab = open_six()
  tab.set_storage_full(true)
  choose(tab, "Start from Long Stair")
  tab.set_storage_full(false)
  click_cell(tab, 2, 13)
  expect notices(tab).is_empty()
  tab.reload()
  expect tab.count(css(".house")) == 18 and earlier_villages(tab) == [six]
}

test "the notice waits to be read, and returns if storage fills up again" {
  tab = open_tab("/")
  tab.click("Calm")
  tab.set_storage_full(true)
  choose(tab, "Start from Long Stair")
  wait(1m)
  tab.click("OK")
  tab.set_storage_full(false)
  choose(tab, "Start on a bare slope")
  expect notices(tab).is_empty()
  tab.set_storage_full(true)
  choose(tab, "Start from Long Stair")
  expect notices(tab).size == 1 and notice(tab).starts_with(village_warning)
}

test "a tab whose village was refused doesn't later write over another tab's" {
  set_time_limit(120s)
  tab = open_tab("/")
  tab.set_storage_full(true)
  choose(tab, "Start from Long Stair")
  tab.set_storage_full(false)
  other = open_six()
  click_cell(tab, 2, 13)
  other.reload()
  expect lengths(other) == "6" and notice(tab).starts_with(village_warning)
}
