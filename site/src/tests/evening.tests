// The residents' own chords, and the concert in which they play them.
import test_tabs { css, open_tab, wait }
import ../rules/concert { concert_in }
import ../rules/postcard
import ../rules/presets { preset }
import ../rules/sketch { sketch }
import ../rules/tools { Tool }
import ../rules/village { Cell }
import ../sound/speaker { Speaker }
import ./helpers/controls { click_cell }
import ./helpers/fakes { Silence }
import ./helpers/hearing { heard }
import ./helpers/menu { choose }
import ./helpers/opening { open_calm }
import ./helpers/screen { caption, houses, lengths }
import ./helpers/stored { keep_elsewhere }
import ./helpers/villages { cottages_link, opening_lengths }

with test_tabs, Speaker = Silence {}

// The lengths of each chord that has been bowed so far.
fn chords_heard() -> List<Text> {
  Speaker.bow.calls.map(call => call.args.notes.map(note => "{note.length()}").join(" "))
}

// The lengths are 3, 5, 6, 8, 9, 15, 16, 18 and 20. These chords score 12, 12, 16, 18, 21 and 21.
test "the programme lists the simplest chords, and plucks one that's picked" {
  tab = open_calm()
  expect tab.texts(css(".chord")) == [
    "6:3:2 A2 A3 E4", "3:2:1 A3 E4 E5", "4:3:1 G2 C3 G4", "5:2:1 C3 E4 E5", "8:4:3 B2 B3 E4",
    "8:6:3 B3 E4 E5",
  ]
  tab.click(css(".chord", showing: "4:3:1"))
  wait(1s)
  expect heard(:plucked) == [20, 15, 5]
}

test "a card names a major or minor chord, and calls a single note a solo" {
  tab = open_calm()
  choose(tab, "Start from Bellwether Knoll")
  expect tab.texts(css(".chord")).filter(card => card.contains("m")) == ["6:5:4 E4 G4 B4 E minor"]
  expect tab.texts(css(".chord")).has("7:6:4 C♯4 E4 B4")
  tab.visit(cottages_link)
  expect tab.texts(css(".chord")) == ["Solo E5"]
}

test "the caption gives a duet's ratio, and none for a solo" {
  (village, expected) = each(
    (sketch([(0, 9), (6, 9)]), "The residents play E4."),
    (sketch([(0, 9), (6, 9), (14, 9)]), "The residents play B3, E4 (4:3)."),
  )
  tab = open_tab("/#{postcard.write(village)}")
  tab.click("Call the evening")
  wait(6s)
  expect caption(tab) == expected
}

test "the residents play the programme, come home to its first chord, and go to bed" {
  tab = open_tab("/")
  tab.click("Call the evening")
  expect caption(tab) == "The residents are climbing up with their bows."
  wait(10500ms)
  expect heard(:blown) == [15, 3, 3, 15, 3, 3]
  wait(1s)
  expect caption(tab) == "The residents play A3, E4, E5 (3:2:1)."
  expect tab.texts(css(".chord[aria-current=true]")) == ["3:2:1 A3 E4 E5"]
  wait(37s)
  expect caption(tab) == "The residents climb down to bed."
  expect chords_heard()
    == ["", "18 9 6", "9 6 3", "20 15 5", "15 6 3", "16 8 6", "8 6 3", "18 9 6", ""]
}

test "the chord changes at once if its strings are taken down" {
  tab = open_tab("/")
  tab.click("Call the evening")
  wait(6s)
  tab.click("Remove")
  click_cell(tab, 27, 10)
  expect chords_heard() == ["", "18 9 6", "20 15 5"]
}

test "a concert that loses most of its chords still ends on the first" {
  tab = open_calm()
  tab.click("Call the evening")
  wait(36s)

  // This is the concert's sixth turn, and the village that's left has three chords.
  var village = preset(:saddle)
  for (column, row) in [(1, 12), (6, 9), (24, 7)] { village.take_down(Cell { column, row }) }
  tab.visit("/#{postcard.write(village)}")
  expect tab.texts(css(".chord")) == ["6:3:2 A2 A3 E4", "3:2:1 A3 E4 E5", "6:5:3 E4 G4 E5"]
  wait(6s)
  expect caption(tab) == "The residents climb down to bed."
  expect chords_heard()[6..] == ["8 6 3", "18 9 6", ""]
}

test "the tune leaves out a note that has gone, and the chord carries on" {
  set_time_limit(120s)
  (tool, column, row, standing, plucked) = each(
    ("Remove", 24, 7, "8 20 6 18 3 16 3 9 5", ""),
    ("House", 23, 8, "8 20 6 18 3 16 3 9 5", ""),
    ("Chimney", 23, 7, "8 20 6 18 3 16 14 1 3 9 5", "14 1"),
  )
  tab = open_calm()
  tab.click("Call the evening")
  wait(5200ms)
  tab.click(tool)
  click_cell(tab, column, row)
  expect lengths(tab) == standing

  // The 15 has already hummed in sympathy with the chord.
  earlier = Speaker.sound.calls.size
  wait(5500ms)
  expect chords_heard() == ["", "18 9 6"]
  expect heard(:plucked).map(length => "{length}").join(" ") == plucked
  expect heard(:blown) == [3, 3, 3, 3]
  wait(41s)
  expect Speaker.sound.calls[earlier..].all(call => call.args.note.length() != 15)
  expect Speaker.bow.calls.all(call => call.args.notes.all(note => note.length() != 15))
}

type Route = undo | redo | menu | link | other_tab

test "the tune leaves out a note however it went" {
  without_15 = postcard.write(Tool.remove.applied_to(preset(:saddle), Cell { column: 24, row: 7 }))
  route = each(Route.undo, :redo, :menu, :link, :other_tab)
  tab = open_calm()

  // Undo and Redo each lead from the opening village to one without the 15.
  tab.visit("/#{without_15}")
  choose(tab, "Start from Harp Hollow")
  tab.visit("/#{without_15}")
  tab.click("Undo")
  tab.click("Call the evening")
  wait(6s)
  expect heard(:blown) == [15]

  match route {
    :undo => tab.click("Undo")
    :redo => tab.click("Redo")
    :menu => choose(tab, "Start from Long Stair")
    :link => tab.visit("/#{without_15}")
    :other_tab => keep_elsewhere(tab, without_15)
  }

  wait(4700ms)
  expect heard(:blown).count(length => length == 15) == 1
  if route != :menu { expect chords_heard() == ["", "18 9 6"] }
}

test "a chord carries on when one of its notes gains a twin" {
  tab = open_calm()
  tab.click("Call the evening")
  wait(5200ms)
  tab.click("Chimney")
  click_cell(tab, 3, 12)
  expect lengths(tab) == "2 6 20 6 18 3 16 15 3 9 5"
  expect chords_heard() == ["", "18 9 6"] and tab.count(css(".bowed")) == 3
}

type Builds = List<(Tool, Cell)> where it.size <= 8

test "within a turn, a chord is struck just when its lengths change" (builds: Builds) {
  tab = open_calm()
  tab.click("Call the evening")
  wait(5200ms)
  var expected: List<Text> = ["", "18 9 6"]
  for (tool, cell) in builds {
    village = tool.applied_to(preset(:saddle), cell)
    tab.visit("/#{postcard.write(village)}")
    chord = (concert_in(village).first()?.lengths() else []).map(length => "{length}").join(" ")
    if expected.last() != chord { expected.push(chord) }
  }

  expect chords_heard() == expected
}

test "ending the evening lifts the bows, and the next one starts from the top" {
  tab = open_tab("/")
  tab.click("Call the evening")
  wait(12s)
  tab.click("End the evening")
  expect chords_heard().last() == ""
  tab.click("Call the evening")
  wait(6s)
  expect chords_heard().last() == "18 9 6"
}

test "evening comes by itself, but is silent until the player listens" {
  tab = open_calm()
  wait(96s)
  expect caption(tab) == "The residents play A2, A3, E4 (6:3:2)."
  expect chords_heard() == [] and Speaker.sound.calls.is_empty()
  tab.click("Listen")
  expect chords_heard() == ["18 9 6"]
}

test "the players stand at the notes that are heard, and those are the ones that move" {
  tab = open_tab("/")
  tab.click("Call the evening")
  wait(6s)
  expect tab.count(css(".player")) == 9
  expect tab.count(css(".bowing")) == 3 and tab.count(css(".bowed")) == 3
  expect tab.texts(css(".ringing:not(.sympathy)")) == ["6 E4", "18 A2", "9 A3"]

  // These are the left ends and the middles of the 18, the 9 and the 6.
  for (left, middle, y) in [(400, 760, 231), (560, 740, 375), (160, 280, 231)] {
    expect tab.count(css(".bowing[transform='translate({left + 15} {y + 14})']")) == 1
    expect tab.count(css(".bowed[transform='translate({middle} {y})']")) == 1
  }

  tab.click("End the evening")
  wait(5s)
  expect tab.count(css(".player, .bowed")) == 0
}

test "a bare hill says what to do, has a quiet evening, and can be undone" {
  tab = open_tab("/")
  choose(tab, "Start on a bare slope")
  expect tab.is_visible("0 strings, 0 notes") and tab.is_visible("There’s nothing to play yet.")
  wait(10s)
  tab.click("Call the evening")
  expect caption(tab) == "There are no strings, so the residents stay home tonight."
  wait(10s)
  expect tab.is_visible("Call the evening") and houses(tab) == 0
  tab.click("Undo")
  expect lengths(tab) == opening_lengths
}
