// Setting a village aside, and picking it again in the menu.
import test_tabs { BrowserTab, css, open_blank_tab, open_tab }
import ../panels/steadying { Steadier }
import ../rules/postcard
import ../rules/sketch { hollow_plots, sketch }
import ../rules/strings { notes_of }
import ../sound/speaker { Speaker }
import ./helpers/controls { build_on, pick_bar }
import ./helpers/fakes { Silence, Unmeasured }
import ./helpers/menu { choose, copied_link, earlier_villages, pick_earlier }
import ./helpers/opening { four_bars_shown, open_four_bars, open_six }
import ./helpers/screen { bars, lengths }
import ./helpers/stored { listed }
import ./helpers/villages { six_menu_label }

with test_tabs, Speaker = Silence {}, Steadier = Unmeasured {}

const slope_menu_label = "The slope, 2 houses, 1 note"

// The menu describes such villages alike, so this gives each one's hill and first note.
fn listed_notes(tab: BrowserTab) -> Text {
  listed(tab)
    .filter_map(postcard.parse)
    .map(village => "{village.hill.name} {notes_of(village)[0].length()}")
    .join(", ")
}

// The list has slopes with notes from 8 down to 1, and this text is a line among them.
fn open_full_list(extra_line: Str = "") -> BrowserTab {
  var lines = List.filled_by(8, i => postcard.write(sketch([(0, 9), (8 - i, 9)], hill: :slope)))
  lines.insert(3, extra_line)
  tab = open_blank_tab()
  tab.store(:local, "earlier", lines.join("\n"))
  tab.visit("/")
  tab
}

test "browsing the menu sets the player's village aside, and pushes nothing out" {
  set_time_limit(120s)
  tab = open_six()
  expect earlier_villages(tab).is_empty()
  for item in ["Start from Long Stair", "Start from Bellwether Knoll", "Start on a bare saddle"] {
    choose(tab, item)
  }

  tab.reload()
  expect earlier_villages(tab) == [six_menu_label]
  choose(tab, six_menu_label)
  tab.reload()
  expect lengths(tab) == "6" and earlier_villages(tab) == [six_menu_label]
}

test "picking an earlier village sets aside the one that it replaces, and Undo goes back" {
  set_time_limit(120s)
  tab = open_six()
  build_on(tab, :slope, [0, 4])
  choose(tab, six_menu_label)
  expect lengths(tab) == "6" and earlier_villages(tab) == [slope_menu_label, six_menu_label]
  tab.click("Undo")
  expect lengths(tab) == "4" and earlier_villages(tab) == [slope_menu_label, six_menu_label]
  tab.click("Redo")
  choose(tab, slope_menu_label)
  expect lengths(tab) == "4" and earlier_villages(tab) == [six_menu_label, slope_menu_label]
}

test "a ninth village pushes out the oldest, though never the one being picked" {
  set_time_limit(120s)
  tab = open_six()
  for length in 1..=8 { build_on(tab, :slope, [0, length]) }
  middle = "slope 7, slope 6, slope 5, slope 4, slope 3, slope 2"
  expect listed_notes(tab) == "{middle}, slope 1, knoll 6"
  if each(true, false) {
    choose(tab, six_menu_label)
    expect listed_notes(tab) == "slope 8, {middle}, knoll 6" and lengths(tab) == "6"
    expect earlier_villages(tab) == List.filled(7, Text(slope_menu_label)) + [six_menu_label]
  } else {
    choose(tab, "Start on a bare saddle")
    expect listed_notes(tab) == "slope 8, {middle}, slope 1"
  }
}

test "an entry that can't be read is skipped, and the others still open" {
  tab = open_full_list(each("slope-1000", `["`))
  expect earlier_villages(tab) == List.filled(8, Text(slope_menu_label))
  for place in 0..8 {
    pick_earlier(tab, place)
    expect lengths(tab) == "{8 - place}"
    tab.click("Undo")
  }
}

test "an open menu follows another tab's list, and opens the village that's picked" {
  set_time_limit(120s)
  other = open_six()
  build_on(other, :slope, [0, 4])
  tab = open_tab("/")
  tab.click("Villages")
  choose(other, "Start from Long Stair")
  expect tab.is_visible(slope_menu_label)
  tab.click(six_menu_label)
  expect lengths(tab) == "6" and lengths(other) == "6"
}

// These are a small phone, upright and on its side.
test "the keyboard reaches all of the longest menu, and keeps it in sight" {
  set_time_limit(120s)
  (width, height) = each((320, 480), (568, 260))
  tab = open_full_list()
  tab.resize(width, height)
  tab.press_in("Villages", "enter")
  for _ in 0..14 {
    tab.press("down")
    box = tab.bounding_box(css("[role=menuitem]:focus"))
    expect box.x >= 0.0 and box.x + box.width <= F64(width)
    expect box.y >= 0.0 and box.y + box.height <= F64(height)
  }

  tab.press("enter")
  expect lengths(tab) == "1"
}

test "a finger scrolls to the end of the longest menu" {
  tab = open_full_list()
  tab.resize(568, 260)
  tab.tap("Villages")
  for _ in 0..3 {
    tab.finger_down(css("[role=menu]"), 50.0, 190.0)
    tab.finger_move(css("[role=menu]"), 50.0, 10.0)
    tab.finger_up()
  }

  last = css("[role=menu] [role=group] > :last-child")
  expect tab.bounding_box(last).y + tab.bounding_box(last).height <= 260.0
  tab.tap(last)
  expect lengths(tab) == "1"
}

test "villages that differ only in their songs are each set aside, with their bars counted" {
  set_time_limit(120s)
  (three, four) =
    ("The saddle, 18 houses, 10 notes, 3 bars", "The saddle, 18 houses, 10 notes, 4 bars")
  tab = open_four_bars()
  choose(tab, "Start from Long Stair")
  expect bars(tab).is_empty() and earlier_villages(tab) == [four]
  pick_earlier(tab, 0)
  expect bars(tab) == four_bars_shown
  pick_bar(tab, 3)
  tab.click("Delete")
  choose(tab, "Start from Harp Hollow")
  expect bars(tab).is_empty() and earlier_villages(tab) == [three, four]

  pick_earlier(tab, 0)
  pick_bar(tab, 1)
  for _ in 0..3 { tab.click("Delete") }
  expect copied_link(tab) == "/#saddle-{hollow_plots}"
  choose(tab, "Start on a bare knoll")
  expect earlier_villages(tab) == [three, four]
  tab.click("Add a bar")
  choose(tab, "Start from Long Stair")
  expect earlier_villages(tab) == ["The knoll, 0 houses, 0 notes, 1 bar", three, four]
}
