// Taking one song home after another.
import test_tabs { BrowserTab, open_tab }
import ./player {
  Silence, bars, choose, earlier_villages, lengths, opening_lengths, pick_bar, six, use_at,
}
import ./sound/speaker { Speaker }

with test_tabs, Speaker = Silence {}

const bellwether = "00a0500030100010200020513000100000001200100010400060800010a000"
const six_plots = "80000000000070000000000000000000000000000000000000000000000000"

// Its song is one bar of this length, for 4 beats.
fn song_link(length: Int) -> Text { "/#knoll.4{length}00-{bellwether}" }

// It's built by the keys, which need no Chromium.
fn build_six() -> BrowserTab {
  tab = open_tab("/")
  choose(tab, "Start on a bare knoll")
  for column in [0, 6] { use_at(tab, "House", column, 9) }
  tab
}

fn try_song(tab: BrowserTab, length: Int) {
  tab.visit(song_link(length))
  tab.click("Take this song home")
}

fn listed(tab: BrowserTab) -> List<Text> {
  (tab.stored(:local, "earlier") else "").lines().map(line => Text(line))
}

fn six_with(score: Str) -> Text { "knoll.{score}-{six_plots}" }

test "nine songs, each tried in a new tab, push no village off the list" {
  set_time_limit(120s)
  var tab = build_six()
  choose(tab, "Start from Harp Hollow")
  for length in 1..=9 {
    tab = open_tab(song_link(length))
    tab.click("Take this song home")
  }

  expect lengths(tab) == opening_lengths and bars(tab) == ["Bar 1 9 4 beats"]
  expect earlier_villages(tab) == [six]
  for _ in 0..2 { tab.click("Undo") }
  expect lengths(tab) == opening_lengths and bars(tab) == ["Bar 1 8 4 beats"]
}

test "a song that was only tried isn't set aside after a reload, but one that was edited is" {
  tab = build_six()
  tab.click("Add a bar")
  try_song(tab, 1)
  tab.reload()
  try_song(tab, 2)
  expect listed(tab) == [six_with("4000")]
  pick_bar(tab, 1)
  tab.click("2 beats")
  try_song(tab, 3)
  expect listed(tab) == [six_with("2200"), six_with("4000")]
}

test "a song that was already the player's when they took it home stays theirs" {
  tab = build_six()
  for label in ["Add a bar", "6 E4"] { tab.click(label) }
  try_song(tab, 6)
  expect listed(tab).is_empty()
  try_song(tab, 7)
  expect listed(tab) == [six_with("4600")]
}
