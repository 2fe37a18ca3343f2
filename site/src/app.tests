// The page as a whole. The tests in tests/ each take one subject.
import test_tabs { BrowserTab, css, open_tab, wait }
import ./tests/helpers/controls { build_on, click_cell }
import ./tests/helpers/screen { caption, houses, lengths }
import ./tests/helpers/villages { opening_lengths }

with test_tabs

test "the page opens on a village that's already strung" {
  tab = open_tab("/")
  expect houses(tab) == 18 and tab.count(css(".chimney")) == 2
  expect tab.texts(css(".note text")).join(", ")
    == "8 · B3, 20 · G2, 6 · E4, 18 · A2, 3 · E5, 16 · B2, 15 · C3, 3 · E5, 9 · A3, 5 · G4"
}

// README.md counts plots from 1, and these are columns, which count from 0.
test "the first village in README.md works as it's shown" {
  tab = open_tab("/")
  build_on(tab, :knoll, [0, 12])
  expect tab.texts(css(".note text")) == ["12 · E3"]
  tab.click("Chimney")
  click_cell(tab, 8, 9)
  expect tab.texts(css(".note text")) == ["8 · B3", "4 · B4"]
  tab.click("Call the evening")
  wait(6s)
  expect caption(tab) == "The residents play B3, B4 (2:1)."
}

test "the shortcuts do what the help says" {
  tab = open_tab("/")
  tab.click("Help")
  expect tab.is_visible("Build chimneys")
  tab.click("Back to the village")
  expect not tab.is_visible("Build chimneys")

  tab.press("2")
  tab.press_in(css("#village"), "up")
  tab.press("enter")
  expect lengths(tab) == "8 20 6 18 3 16 6 9 3 2 7 5"
  tab.press("ctrl+z")
  expect lengths(tab) == opening_lengths
  tab.press("escape")
  tab.press("e")
  expect caption(tab) == "The residents are climbing up with their bows." and tab.is_visible("Mute")
  tab.press("m")
  expect tab.is_visible("Listen")
}

test "a key that's held down calls the evening or mutes the page just once" {
  tab = open_tab("/")
  for (key, sound_button) in [("e", "Mute"), ("m", "Listen")] {
    tab.key_down(key)
    for _ in 0..3 { tab.key_repeat(key) }
    tab.key_up(key)
    expect tab.is_visible("End the evening") and tab.is_visible(sound_button)
  }
}

test "on a phone, a swipe scrolls the village and a tap builds" {
  tab = open_tab("/")
  tab.resize(390, 800)
  expect not tab.overflows_horizontally(css("html"))
  tab.finger_down(css("#village"), 500.0, 300.0)
  tab.finger_move(css("#village"), 300.0, 300.0)
  tab.finger_up()
  expect tab.bounding_box(css("#village")).x < -50.0 and tab.is_disabled("Undo")
  tab.finger_down(css("#village"), 480.0, 454.0)
  tab.finger_up()
  expect lengths(tab) == "8 20 6 18 3 16 15 3 9 2 5"
}

fn signs(tab: BrowserTab) -> List<Str> {
  wait(100ms)
  ["left", "right"].filter(side => tab.is_visible("More to the {side}"))
}

test "an upright phone shows which way there's more of the hill" {
  set_time_limit(120s)
  tab = open_tab("/")
  expect signs(tab).is_empty()
  tab.resize(390, 800)
  expect signs(tab) == ["right"]
  tab.tap("More to the right")
  expect signs(tab) == ["left", "right"]
  for _ in 0..2 { tab.tap(css(".more.right")) }
  expect signs(tab) == ["left"] and tab.is_disabled("Undo")
  tab.resize(320, 800)
  expect signs(tab) == ["left", "right"]
  tab.scroll_by(css(".scroller"), -900.0, 0.0)
  expect signs(tab) == ["right"]
}

test "on a phone's side, the whole village and the four tools share the first screen" {
  set_time_limit(120s)
  (width, height) = each((844, 390), (932, 430), (740, 360))
  tab = open_tab("/")
  tab.resize(width, height)
  village = tab.bounding_box(css("#village"))
  tools = tab.bounding_boxes(css(".tools button"))
  for box in tools + [village] {
    expect box.x >= 0.0 and box.x + box.width <= F64(width)
    expect box.y >= 0.0 and box.y + box.height <= F64(height)
  }

  expect tools.size == 4 and tools.all(box => box.x + box.width <= village.x and box.height >= 44.0)
  expect village.height > 0.9 * F64(height) and signs(tab).is_empty()
}

test "the page survives random use, with its real synthesizer" {
  set_time_limit(120s)
  open_tab("/").run_random_steps(40)
}
