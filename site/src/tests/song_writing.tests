// Adding and editing the song's bars.
import test_tabs { css, open_tab }
import ../sound/speaker { Speaker }
import ./helpers/controls { pick_bar, take_down }
import ./helpers/fakes { Silence }
import ./helpers/menu { choose }
import ./helpers/opening { four_bars_shown, open_calm, open_four_bars }
import ./helpers/screen { bars, lengths, notice, notices }
import ./helpers/villages { opening_lengths }

with test_tabs, Speaker = Silence {}

test "each village offers its named chords, and the menu's own have no song" {
  tab = open_calm()
  expect tab.texts(css(".offer"))
    == ["A minor (15, 9, 3)", "C major (15, 5, 3)", "E minor (20, 8, 6)"]
  expect bars(tab).is_empty()
  choose(tab, "Start from Bellwether Knoll")
  expect tab.texts(css(".offer"))
    == ["C major (15, 10, 6)", "E minor (10, 6, 4)", "A minor (18, 15, 6)"]
  choose(tab, "Start from Long Stair")
  expect tab.texts(css(".offer")) == ["E minor (5, 4, 3)"]
  choose(tab, "Start on a bare knoll")
  expect tab.count(css(".offer")) == 0 and bars(tab).is_empty()
}

test "a song is written without changing a building, and each edit is one Undo step" {
  tab = open_four_bars()
  expect bars(tab) == four_bars_shown and lengths(tab) == opening_lengths

  // Neither of these changes anything.
  tab.click("8 beats")
  pick_bar(tab, 1)
  for _ in 0..9 { tab.click("Undo") }
  expect bars(tab) == four_bars_shown[..1]
  tab.click("Undo")
  expect bars(tab).is_empty() and tab.is_disabled("Undo")
  for _ in 0..10 { tab.click("Redo") }
  expect bars(tab) == four_bars_shown
}

test "the picked bar loses a length, moves and goes" {
  tab = open_four_bars()
  pick_bar(tab, 1)
  expect tab.texts(css(".lengths [aria-pressed=true]")) == ["15 C3", "9 A3", "3 E5"]
  tab.click("9 A3")
  tab.click("Later")
  tab.click("Later")
  tab.click("Earlier")
  expect bars(tab)[..2] == ["Bar 1 20 1 beat", "Bar 2 15 3 4 beats"]
  expect tab.texts(css(".bar[aria-pressed=true]")) == ["Bar 2 15 3 4 beats"]
  tab.click("Delete")
  expect bars(tab) == ["Bar 1 20 1 beat", "Bar 2 Rest 2 beats", "Bar 3 16 3 8 beats"]
}

test "a fourth length and a 33rd bar are refused, with the reason and with no Undo step" {
  set_time_limit(120s)
  tab = open_four_bars()
  pick_bar(tab, 1)
  tab.click("20 G2")
  expect notice(tab).starts_with("A bar holds up to three lengths.")
    and bars(tab) == four_bars_shown
  for _ in 0..29 { tab.click("C major (15, 5, 3)") }
  tab.click("Add a bar")
  expect notice(tab).starts_with("A song has up to 32 bars.") and notices(tab).size == 2
  expect bars(tab).size == 32 and bars(tab)[31] == "Bar 32 15 5 3 C major 4 beats"
  for _ in 0..28 { tab.click("Undo") }
  expect bars(tab) == four_bars_shown
  tab.click("Undo")
  expect bars(tab)[3] == "Bar 4 16 3 4 beats"
}

test "a bar says what it needs, and a length that's gone can be taken out but not put in" {
  tab = open_four_bars()
  take_down(tab, 25, 9)
  expect bars(tab) == four_bars_shown[..3] + ["Bar 4 16 3 8 beats Needs 16"]
  tab.click("16 B2")
  expect bars(tab)[3] == "Bar 4 3 8 beats"
  expect tab.texts(css(".lengths button"))
    == ["20 G2", "18 A2", "15 C3", "9 A3", "8 B3", "6 E4", "5 G4", "3 E5"]
}

test "the keyboard alone writes a song" {
  tab = open_calm()
  for key in ["enter", "enter", "enter", "tab", "tab", "tab", "tab", "right", "enter"] {
    if bars(tab).is_empty() { tab.press_in("Add a bar", key) } else { tab.press(key) }
  }

  for key in ["end", "tab", "enter"] { tab.press(key) }
  expect bars(tab) == ["Bar 1 Rest 4 beats", "Bar 2 20 4 beats", "Bar 3 Rest 4 beats"]
  tab.press_in("Earlier", "enter")
  expect tab.is_focused("Earlier") and bars(tab)[0] == "Bar 1 20 4 beats"
  tab.press_in("Delete", "enter")
  for _ in 0..2 { tab.press("enter") }
  expect bars(tab).is_empty() and tab.is_focused(css(".song"))
}

test "a finger writes a song on a small phone" {
  set_time_limit(120s)
  tab = open_tab("/")
  tab.resize(320, 568)
  for label in ["C major (15, 5, 3)", "Add a bar", "16 B2", "8 beats", "Earlier"] { tab.tap(label) }
  expect bars(tab) == ["Bar 1 16 8 beats", "Bar 2 15 5 3 C major 4 beats"]
  expect not tab.overflows_horizontally(css("html"))

  // The controls stay with their bar, however long the song is.
  for _ in 0..10 { tab.tap("Add a bar") }
  tab.tap(css("#bar-0"))
  (bar, editor) = (tab.bounding_box(css("#bar-0")), tab.bounding_box(css(".editor")))
  expect 0.0 < editor.y - bar.y - bar.height < 20.0
}
