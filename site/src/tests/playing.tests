// Plucking, strumming, sympathy and the wind.
import random
import test_tabs { css, open_tab, wait }
import ../rules/presets { preset }
import ../rules/strings { notes_of }
import ../sound/speaker { Speaker }
import ./helpers/controls { aim, click_cell }
import ./helpers/fakes { Silence }
import ./helpers/hearing { heard }
import ./helpers/opening { open_calm }
import ./helpers/screen { caption }

with test_tabs, Speaker = Silence {}

test "a new string is plucked, and its simple relations answer" {
  tab = open_calm()
  click_cell(tab, 11, 4)
  expect heard(:plucked) == [2] and heard(:hummed) == [8, 6, 3, 5]
  expect tab.texts(css(".ratio")) == ["4:1", "3:1", "3:2", "3:2", "5:2"]
  tab.click("Undo")
  expect tab.count(css(".vibration:not(.sympathy)")) == 0
  wait(3s)
  expect tab.count(css(".vibration")) == 0
}

test "a muted page stays muted, though its strings still move" {
  tab = open_calm()
  tab.click("Listen")
  tab.click("Mute")
  click_cell(tab, 11, 4)
  expect Speaker.switch.calls.map(call => call.args.is_on) == [true, false]
  expect Speaker.sound.calls.is_empty() and tab.count(css(".vibration")) == 6
}

test "a sweep plucks just the parts that it crosses, and builds nothing" {
  tab = open_calm()
  tab.click("Strum")
  aim(tab, 7, 13)
  aim(tab, 11, 8)
  wait(1s)
  expect heard(:plucked) == [8, 18, 16]
  click_cell(tab, 11, 6)
  click_cell(tab, 11, 4)
  wait(1s)

  // The 3 is plucked twice, as the pointer reaches it and by the click.
  expect heard(:plucked)[3..].sorted() == [3, 3, 15] and tab.is_disabled("Undo")
}

test "a finger strums while it's down, and not between two touches" {
  tab = open_calm()
  tab.tap("Strum")
  tab.finger_down(css("#village"), 700.0, 100.0)
  tab.finger_move(css("#village"), 700.0, 250.0)
  tab.finger_up()
  tab.finger_down(css("#village"), 700.0, 415.0)
  tab.finger_up()
  expect heard(:plucked) == [20, 18, 5]
}

test "two fingers don't pluck the strings that lie between them" {
  tab = open_calm()
  tab.tap("Strum")
  tab.finger_down(css("#village"), 700.0, 100.0, finger: 1)
  tab.finger_down(css("#village"), 700.0, 520.0, finger: 2)
  tab.finger_move(css("#village"), 700.0, 180.0, finger: 1)
  tab.finger_move(css("#village"), 700.0, 400.0, finger: 2)
  wait(1s)
  expect heard(:plucked) == [20, 5]
}

// A finger that's just to the right of a plot's middle, and halfway between a row and the one
// below.
type Finger { column: Int, row: Int }

fn Finger.x(self) -> F64 { F64(60 + 40 * @column) }
fn Finger.y(self) -> F64 { F64(609 - 36 * @row) }

test "each finger plucks just what it crosses, whatever the others do" {
  set_time_limit(120s)
  var rng = random.new(each(0..3)), fingers = Map<Int, Finger>(), expected = List<Int>()
  tab = open_calm()
  tab.tap("Strum")
  for _ in 0..20 {
    (id, row) = (1 + rng.below(3), 2 + rng.below(12))
    from = fingers.get(id) else {
      fingers[id] = Finger { column: 5 + rng.below(20), row }
      tab.finger_down(css("#village"), fingers[id].x(), fingers[id].y(), finger: id)
      continue
    }

    if rng.below(4) == 0 {
      tab.finger_up(finger: id)
      _ = fingers.swap_remove(id)
      continue
    }

    for note in notes_of(preset(:saddle)) {
      if note.left <= from.column < note.right and (from.row <= note.row) != (row <= note.row) {
        expected.push(note.length())
      }
    }

    fingers[id].row = row
    tab.finger_move(css("#village"), fingers[id].x(), fingers[id].y(), finger: id)
  }

  wait(1s)
  expect not expected.is_empty() and heard(:plucked).sorted() == expected.sorted()
}

test "the keyboard plucks the note that it's aimed at" {
  tab = open_calm()
  tab.click("Strum")
  tab.press_in(css("#village"), "up")
  expect caption(tab) == "Plot 16, height 7. Plucks C3 (15)."
  tab.press("enter")
  expect heard(:plucked) == [15]
}

test "the list shows each string as the sum of its parts, and plucks them" {
  tab = open_calm()
  expect tab.is_visible("6 strings, 10 notes")
  expect tab.texts(css(".string")) == [
    "28 = 8 B3 20 G2", "24 = 6 E4 18 A2", "19 = 3 E5 16 B2", "15 = 15 C3", "12 = 3 E5 9 A3",
    "5 = 5 G4",
  ]
  tab.click("Pluck B2, length 16")
  expect heard(:plucked) == [16] and heard(:hummed) == [8, 20]
  expect tab.texts(css("button.sympathy")) == ["8 B3", "20 G2"]
}

test "a gale sounds the notes from left to right, until it's calmed" {
  tab = open_calm()
  tab.click("Listen")
  tab.click("Gale")
  wait(3300ms)
  expect heard(:blown) == [8, 6, 3, 3, 15, 16, 9, 5, 18, 20]
  expect tab.count(css(".gust")) == 1
  tab.click("Calm")
  wait(10s)
  expect heard(:blown).size == 10 and tab.count(css(".gust")) == 0
}

test "a breeze sounds only a band of the village's rows" {
  tab = open_calm()
  tab.click("Listen")
  tab.click("Breeze")
  wait(8s)
  rows = Speaker.sound.calls
    .filter(call => call.args.touch == :blown)
    .map(call => Int(call.args.note.row))
    .sorted()
  expect rows.size >= 2 and rows[rows.size - 1] - rows[0] <= 4
}

test "a gale through thirty twin strings doesn't flood the speaker" {
  tab = open_tab("/#knoll-d0d0d0d0c0c0c0b0b0a0a0909080808080809090a0a0b0b0c0c0c0d0d0d0d0")
  tab.click("Listen")
  tab.click("Gale")
  wait(3300ms)
  expect heard(:blown).size == 30 and 1 <= heard(:hummed).size <= 3
}

test "the list's strips are all drawn to one scale" {
  strips = open_calm().bounding_boxes(css(".string button"))
  for i, length in [8.0, 20.0, 6.0, 18.0, 3.0, 16.0, 15.0, 3.0, 9.0, 5.0] {
    expect strips[i].width.is_near(length * strips[0].width / 8.0, 1.0)
  }
}

test "a strum skips the strings that go before it reaches them" {
  tab = open_calm()
  tab.click("Chimney")
  click_cell(tab, 18, 5)
  tab.press("ctrl+z")
  wait(1s)
  expect heard(:plucked) == [3]
}
