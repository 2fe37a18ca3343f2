// When each bar of the song is bowed or plucked.
import test_tabs { css, wait }
import ../panels/steadying { Steadier }
import ../sound/speaker { Speaker }
import ./helpers/controls { pick_bar, take_down, use_at }
import ./helpers/fakes { Silence, Unmeasured }
import ./helpers/hearing { bowed_during, heard, play }
import ./helpers/opening { four_bars_shown, open_calm, open_four_bars }
import ./helpers/screen { bars, caption }

with test_tabs, Speaker = Silence {}, Steadier = Unmeasured {}

test "the residents bow the song once, and then their usual seven chords" {
  tab = open_four_bars()
  expect play(tab, 54s) == [
    "0.00: 15 9 3", "3.00: 20", "3.75:", "5.25: 16 3", "11.25: 18 9 6", "17.25: 9 6 3",
    "23.25: 20 15 5", "29.25: 15 6 3", "35.25: 16 8 6", "41.25: 8 6 3", "47.25: 18 9 6", "53.25:",
  ]
  expect bowed_during(17s, () => tab.click("Call the evening"))
    == ["0.00:", "5.00: 15 9 3", "8.00: 20", "8.75:", "10.25: 16 3", "16.25: 18 9 6"]

  pick_bar(tab, 2)
  tab.click("Earlier")
  expect play(tab, 1s) == ["0.00: 20", "0.75: 15 9 3"]
  tab.click("Undo")
  expect play(tab, 1s) == ["0.00: 15 9 3"]
}

test "each bar is marked and has its residents, and strings answer it but play no tune" {
  tab = open_four_bars()
  wait(4s)
  hummed = heard(:hummed).size
  tab.click("Play the song")
  for (place, players, time, deed) in [
    (0, 3, 3s, "play C3, A3, E5"),
    (1, 1, 750ms, "play G2"),
    (2, 0, 1500ms, "rest"),
    (3, 2, 6s, "play B2, E5"),
  ] {
    expect tab.texts(css("[aria-current=true]")) == [four_bars_shown[place]]
    expect caption(tab) == "Bar {place + 1} of your song. The residents {deed}."
    expect tab.count(css(".bowing")) == players and tab.count(css(".bowed")) == players
    wait(time)
  }

  expect tab.texts(css("[aria-current=true]")) == ["6:3:2 A2 A3 E4"]
  expect heard(:hummed).size > hummed and heard(:blown).is_empty()
}

test "a note that's in none of the evening's chords has a resident too" {
  tab = open_calm()
  use_at(tab, "Chimney", 23, 7)
  for label in ["Add a bar", "14 C♯3", "Play the song"] { tab.click(label) }
  expect not tab.has_text(css(".panels ol"), "C♯3") and tab.count(css(".bowing")) == 1
}

test "equal bars are each struck afresh, and so is bar 1 when the song is played again" {
  tab = open_calm()
  for _ in 0..2 { tab.click("C major (15, 5, 3)") }
  expect play(tab, 2s) == ["0.00: 15 5 3"]
  expect play(tab, 6s) == ["0.00: 15 5 3", "3.00: 15 5 3", "6.00: 18 9 6"]
  expect bowed_during(1s, () => tab.click("End the evening")) == ["0.00:"]
}

test "a bar that lacks a length is silent for its time, and returns with that length" {
  tab = open_four_bars()
  take_down(tab, 25, 9)
  expect play(tab, 12s) == ["0.00: 15 9 3", "3.00: 20", "3.75:", "5.25:", "11.25: 18 9 6"]
  tab.reload()
  use_at(tab, "House", 25, 9)
  expect bars(tab) == four_bars_shown and play(tab, 6s).last() == "5.25: 16 3"
}

test "the residents follow the village and the song at once" {
  tab = open_four_bars()
  _ = play(tab, 6s)
  expect bowed_during(6s, () => take_down(tab, 25, 9)) == ["0.00:", "5.25: 18 9 6"]
  tab.click("Undo")
  _ = play(tab, 6s)
  expect bowed_during(1s, () => tab.click("Delete")) == ["0.00: 18 9 6"]

  take_down(tab, 29, 12)
  take_down(tab, 24, 7)
  expect bars(tab)
    == ["{four_bars_shown[0]} Needs 15", "{four_bars_shown[1]} Needs 20", four_bars_shown[2]]
  expect tab.is_disabled("Play the song")
  tab.click("End the evening")
  expect bowed_during(6s, () => tab.click("Call the evening")) == ["0.00:", "5.00: 18 9 6"]
}

test "a song with no bars, or only rests, can't be played" {
  tab = open_calm()
  expect tab.is_disabled("Play the song")
  tab.click("Add a bar")
  expect tab.is_disabled("Play the song")
  tab.click("20 G2")
  expect not tab.is_disabled("Play the song")
}

test "a bar that's changed keeps the time that it has had, and one that takes its place doesn't" {
  (label, expected) = each(
    ("9 A3", "0.00: 15 3, 2.00: 20, 2.75:, 4.25: 16 3"),
    ("8 beats", "0.00: 15 9 3, 5.00: 20"),
    ("2 beats", "0.00: 15 9 3, 0.50: 20, 1.25:, 2.75: 16 3"),
    ("1 beat", "0.00: 20, 0.75:, 2.25: 16 3"),
    ("Delete", "0.00: 20, 0.75:, 2.25: 16 3"),
    ("Later", "0.00: 20, 0.75: 15 9 3, 3.75:"),
    ("Add a bar", "2.00: 20, 2.75:, 4.25: 16 3"),
  )
  tab = open_four_bars()
  pick_bar(tab, 1)
  _ = play(tab, 1s)
  expect bowed_during(5s, () => tab.click(label)).join(", ") == expected
}

test "a bar carries on when its player moves to a twin, and rejoins when its length returns" {
  tab = open_four_bars()
  _ = play(tab, 1s)
  expect bowed_during(500ms, () => take_down(tab, 25, 9)).is_empty()
  expect bowed_during(500ms, () => take_down(tab, 24, 7)) == ["0.00:"]
  expect bowed_during(1s, () => tab.click("Undo")) == ["0.00: 15 9 3", "1.00: 20"]
}

test "once no bar would sound, the residents finish the bar and skip the rest" {
  tab = open_calm()
  for _ in 0..3 { tab.click("C major (15, 5, 3)") }
  _ = play(tab, 1s)
  expect bowed_during(3s, () => take_down(tab, 24, 7)) == ["0.00:", "2.00: 18 9 6"]
}

fn plucked() -> List<List<Int>> {
  Speaker.pluck.calls.map(call => call.args.notes.map(note => Int(note.length())))
}

fn plucked_by(deed: fn()) -> List<List<Int>> {
  before = plucked().size
  deed()
  plucked()[before..]
}

test "a bar is plucked all at once as it's written or picked, but not if it lacks a length" {
  tab = open_four_bars()
  expect plucked() == [[15, 9, 3], [20], [16], [16, 3]]
  expect plucked_by(() => pick_bar(tab, 1)) == [[15, 9, 3]]
  expect plucked_by(() => pick_bar(tab, 3)).is_empty()
  take_down(tab, 25, 9)
  wait(4s)
  sounded = Speaker.sound.calls.size
  expect plucked_by(() => pick_bar(tab, 4)).is_empty() and tab.count(css(".vibration")) == 0
  wait(1s)
  expect Speaker.sound.calls.size == sounded
}

test "a muted page shows a picked bar's strings move, and sounds nothing" {
  tab = open_four_bars()
  tab.click("Mute")
  wait(4s)
  expect plucked_by(() => pick_bar(tab, 1)).is_empty()
  expect tab.count(css(".vibration:not(.sympathy)")) == 3
}

// The 18 and the 16 are in neighboring rows, with one label nearly over the other.
test "no bowed string's glow touches a label" {
  set_time_limit(120s)
  (width, height) = each((1280, 800), (844, 390))
  tab = open_calm()
  tab.resize(width, height)
  for label in ["Add a bar", "20 G2", "18 A2", "16 B2", "Play the song"] { tab.click(label) }
  glows = tab.bounding_boxes(css(".bowed .blur"))
  expect glows.size == 3
  for label in tab.bounding_boxes(css(".note .name")) {
    expect glows.all(
      glow => label.y + label.height <= glow.y
        or glow.y + glow.height <= label.y
        or label.x + label.width <= glow.x
        or glow.x + glow.width <= label.x
    )
  }
}
