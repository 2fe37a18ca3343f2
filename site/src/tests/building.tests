// House, Chimney and Remove, by the pointer and by the keys.
import test_tabs { css, open_tab }
import ../rules/postcard
import ../rules/sketch { sketch }
import ../rules/tools { Tool }
import ../rules/village { Cell, Hill }
import ./helpers/controls { aim, click_cell }
import ./helpers/menu { earlier_villages }
import ./helpers/opening { open_six }
import ./helpers/screen { caption, lengths, no_room }
import ./helpers/villages { cottages_link, opening_lengths }

with test_tabs

test "a roof is previewed, built, undone and redone" {
  tab = open_tab("/")
  aim(tab, 11, 4)
  expect caption(tab) == "Plot 12, height 4. Adds B5 (2)."
  expect lengths(tab, ".planned") == "2" and lengths(tab) == opening_lengths

  // The second click changes nothing, so it mustn't take a step of Undo.
  click_cell(tab, 11, 4)
  click_cell(tab, 11, 4)
  expect lengths(tab) == "8 20 6 18 3 16 15 3 9 2 5"
  expect tab.count(css(`.wire[d="M480 447H560"]`)) == 1
  tab.click("Undo")
  expect lengths(tab) == opening_lengths and tab.is_disabled("Undo")
  tab.click("Redo")
  expect lengths(tab) == "8 20 6 18 3 16 15 3 9 2 5" and tab.is_disabled("Redo")
}

test "a tower warns of the strings that it would block, and they return when it's removed" {
  tab = open_tab("/")
  aim(tab, 16, 8)
  expect caption(tab) == "Plot 17, height 8. Loses C3 (15), E5 (3), A3 (9), G4 (5)."
  expect lengths(tab, ".doomed") == "15 3 9 5"
  click_cell(tab, 16, 8)
  expect lengths(tab) == "8 20 6 18 3 16"
  tab.click("Remove")
  click_cell(tab, 16, 3)
  expect lengths(tab) == opening_lengths
}

test "a chimney divides a string, and removing one joins the parts" {
  tab = open_tab("/")
  tab.click("Chimney")
  click_cell(tab, 18, 5)
  expect lengths(tab) == "8 20 6 18 3 16 15 3 9 3 2"
  tab.click("Remove")
  click_cell(tab, 9, 11)
  expect lengths(tab) == "28 24 19 15 3 9 3 2"
}

test "the caption names both the notes that a chimney would add and the one that it would lose" {
  tab = open_six()
  tab.click("Chimney")
  aim(tab, 2, 9)
  expect caption(tab) == "Plot 3, height 9. Adds B5 (2), B4 (4). Loses E4 (6)."
}

test "a chimney that has no room for its cottage says so, and changes nothing" {
  set_time_limit(120s)
  tab = open_six()
  tab.visit(cottages_link)
  tab.click("Chimney")
  for row in [2, 1] {
    aim(tab, 1, row)
    expect caption(tab) == "Plot 2, height {row}. {no_room}"
    click_cell(tab, 1, row)
    expect lengths(tab) == "3"
  }

  tab.reload()
  expect lengths(tab) == "6" and earlier_villages(tab).is_empty()
  tab.visit(cottages_link)
  tab.click("Chimney")
  click_cell(tab, 1, 3)
  expect lengths(tab) == "1 2" and not tab.has_text(css("main"), no_room)
}

// The keys climb three plots: one that's bare, one with a house, and one with a chimney as well.
test "wherever a tool can't build in the open air, the page says why, and nowhere else" {
  set_time_limit(120s)
  tool = each(Tool.house, :chimney)
  village = sketch([(16, 8), (17, 8)], [(17, 10)], hill: each(Hill.saddle, :knoll, :slope))
  tab = open_tab("/#{postcard.write(village)}")
  tab.click(tool.label)
  tab.press_in(css("#village"), "up")
  for column in 15..=17 {
    for _ in 0..14 { tab.press("down") }
    for row in 0..15 {
      is_idle = tool.applied_to(village, Cell { column, row }) == village
      is_refused = is_idle and village.at(column, row) == :air
      expect (caption(tab) == "Plot {column + 1}, height {row}. {no_room}") == is_refused
      tab.press("up")
    }

    tab.press("right")
  }
}

test "every note is drawn with each end on a peg or a chimney" {
  tab = open_tab("/")
  holds = tab.bounding_boxes(css(".peg, .chimney"))
  for wire in tab.bounding_boxes(css(".note")) {
    y = wire.y + wire.height
    for x in [wire.x, wire.x + wire.width] {
      expect holds.any(box => box.x <= x <= box.x + box.width and box.y <= y <= box.y + box.height)
    }
  }
}

test "a drag builds once, where it ends" {
  tab = open_tab("/")
  aim(tab, 16, 13)
  tab.pointer_down()
  aim(tab, 11, 4)
  tab.pointer_up()
  expect lengths(tab) == "8 20 6 18 3 16 15 3 9 2 5"
}

test "Escape, a drag out of the picture, a right click and a broken touch build nothing" {
  tab = open_tab("/")
  aim(tab, 16, 8)
  tab.pointer_down()
  tab.press("escape")
  tab.pointer_up()

  aim(tab, 16, 9)
  tab.pointer_down()
  aim(tab, 16, -3)
  tab.pointer_up()

  tab.right_click(css("#village"))
  tab.finger_down(css("#village"), 680.0, 300.0)
  tab.cancel_touch()
  expect tab.is_disabled("Undo") and tab.count(css(".plan")) == 0
}

test "switching to Strum in the middle of a drag builds nothing, and drops the aim" {
  tab = open_tab("/")
  aim(tab, 16, 8)
  tab.pointer_down()
  tab.press("4")
  aim(tab, 17, 8)
  tab.pointer_up()
  expect tab.is_disabled("Undo") and tab.count(css(".plan")) == 0
}

test "the keyboard can build, and its aim stops at the edge" {
  tab = open_tab("/")
  tab.focus(css("#village"))
  for _ in 0..12 { tab.press("up") }
  tab.press("right")
  expect caption(tab) == "Plot 17, height 14. Loses 10 notes."
  tab.press("enter")
  expect lengths(tab) == ""
}

// These are a phone, and a laptop's window at twice its usual zoom.
test "the keyboard's aim stays in sight in a window that's smaller than the village" {
  set_time_limit(120s)
  (width, height) = each((390, 800), (640, 400))
  tab = open_tab("/")
  tab.resize(width, height)
  tab.focus(css("#village"))
  for (key, presses) in [("right", 16), ("down", 7), ("left", 30), ("up", 14)] {
    for _ in 0..presses {
      tab.press(key)
      box = tab.bounding_box(css(".aim"))
      (x, y) = (box.x + box.width / 2.0, box.y + box.height / 2.0)
      expect 0.0 < x < F64(width) and 0.0 < y < F64(height)
    }
  }

  expect caption(tab) == "Plot 1, height 14. No string changes."
}
