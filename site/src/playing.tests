import test_tabs { css, open_tab, wait }
import ./player { Silence, click_cell, heard }
import ./sound/speaker { Speaker }

with test_tabs, Speaker = Silence {}

test "a new string is plucked, and its simple relations answer" {
  tab = open_tab("/")
  click_cell(tab, 11, 4)
  expect heard(:plucked) == [2] and heard(:hummed) == [8, 6, 3, 3, 5]
  expect tab.texts(css(".ratio")) == ["4:1", "3:1", "3:2", "3:2", "5:2"]
  tab.click("Undo")
  expect tab.count(css(".vibration:not(.sympathy)")) == 0
  wait(3s)
  expect tab.count(css(".vibration")) == 0
}

test "a muted page stays muted, though its strings still move" {
  tab = open_tab("/")
  tab.click("Listen")
  tab.click("Mute")
  click_cell(tab, 11, 4)
  expect Speaker.switch.calls.map(call => call.args.is_on) == [true, false]
  expect Speaker.sound.calls.is_empty() and tab.count(css(".vibration")) == 6
}
