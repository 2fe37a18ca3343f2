// Taking one song home after another.
import random
import test_tabs { BrowserTab, open_blank_tab, open_tab }
import ../panels/steadying { Steadier }
import ../sound/speaker { Speaker }
import ./helpers/controls { build_on, pick_bar, use_at }
import ./helpers/fakes { Silence, Unmeasured }
import ./helpers/menu { choose, earlier_villages }
import ./helpers/opening { open_six }
import ./helpers/screen { bars, lengths }
import ./helpers/stored { keep_elsewhere, kept, listed }
import ./helpers/villages { bellwether_plots, opening_lengths, six_menu_label, six_plots }
import ./visits/driver { compare_with_model }
import ./visits/model { Step }

with test_tabs, Speaker = Silence {}, Steadier = Unmeasured {}

// Its song is one bar of this length, for 4 beats.
fn link_to_song(length: Int) -> Text { "/#knoll.4{length}00-{bellwether_plots}" }

fn try_song(tab: BrowserTab, length: Int) {
  tab.visit(link_to_song(length))
  tab.click("Take this song home")
}

fn six_with(score: Str) -> Text { "knoll.{score}-{six_plots}" }

test "nine songs, each tried in a new tab, push no village off the list" {
  set_time_limit(120s)
  var tab = open_six()
  choose(tab, "Start from Harp Hollow")
  for length in 1..=9 {
    tab = open_tab(link_to_song(length))
    tab.click("Take this song home")
  }

  expect lengths(tab) == opening_lengths and bars(tab) == ["Bar 1 9 4 beats"]
  expect earlier_villages(tab) == [six_menu_label]
  for _ in 0..2 { tab.click("Undo") }
  expect lengths(tab) == opening_lengths and bars(tab) == ["Bar 1 8 4 beats"]
}

test "a song that was only tried isn't set aside after a reload, but one that was edited is" {
  tab = open_six()
  tab.click("Add a bar")
  try_song(tab, 1)
  tab.reload()
  try_song(tab, 2)
  expect listed(tab) == [six_with("4000")]
  pick_bar(tab, 1)
  tab.click("2 beats")
  try_song(tab, 3)
  expect listed(tab) == [six_with("2200"), six_with("4000")]
}

test "storage's three entries keep their form, and a new browser knows a tried song by them" {
  set_time_limit(120s)
  tab = open_tab("/")
  build_on(tab, :knoll, [0, 6])
  tab.click("Add a bar")
  try_song(tab, 1)
  other = open_blank_tab(browser: "new")
  for (key, text) in [
    ("village", "\"{six_with("4100")}\""),
    ("tried", six_with("4100")),
    ("earlier", six_with("4000")),
  ] {
    expect tab.stored(:local, key) == text
    other.store(:local, key, text)
  }

  try_song(other, 2)
  expect kept(other) == six_with("4200") and listed(other) == [six_with("4000")]
}

test "a song that was already the player's when they took it home stays theirs" {
  tab = open_six()
  for label in ["Add a bar", "6 E4"] { tab.click(label) }
  try_song(tab, 6)
  expect listed(tab).is_empty()
  try_song(tab, 7)
  expect listed(tab) == [six_with("4600")]
}

test "if the page can't tell that a song was only tried, it sets the song aside" {
  tab = open_six()
  try_song(tab, 1)
  match each("lost", "damaged", "edited by an older page") {
    "lost" => tab.store(:local, "tried", none)
    "damaged" => tab.store(:local, "tried", "\{")
    else => keep_elsewhere(tab, six_with("2100"))
  }

  if each(false, true) { tab.reload() }
  mine = kept(tab)
  try_song(tab, 2)
  expect listed(tab) == [mine]
}

test "a tab that missed an edit sets the song aside, even if it was changed back" {
  tab = open_six()
  try_song(tab, 1)
  tab.store(:local, "tried", "", is_heard: false)
  try_song(tab, 2)
  expect listed(tab) == [six_with("4100")]
}

test "songs that are tried while storage is full aren't set aside once there's room" {
  tab = open_six()
  tab.set_storage_full(true)
  for length in 1..=2 { try_song(tab, length) }
  tab.set_storage_full(false)
  try_song(tab, 3)
  tab.reload()
  try_song(tab, 4)
  expect kept(tab) == six_with("4400") and listed(tab).is_empty()
}

type Deed = try_one | try_and_undo | edit_bar | edit_and_undo | edit_and_change_back | build

fn switch_beats(tab: BrowserTab) {
  pick_bar(tab, 1)
  tab.click(if bars(tab)[0].contains("4 beats") { "2 beats" } else { "4 beats" })
}

// There are only three songs, so that the one that's taken is often the one that's there.
test "in any tab, trying a song sets aside the player's own work, and nothing else" {
  set_time_limit(240s)
  var rng = random.new(each(0..3)), tabs: List<BrowserTab> = [open_six(), open_tab("/")]
  for label in ["Add a bar", "6 E4"] { tabs[0].click(label) }
  var is_own_work = true
  for turn in 0..30 {
    tab = tabs[rng.below(2)]
    if rng.below(4) == 0 { tab.reload() }
    deed = if rng.below(2) == 0 { Deed.try_one } else { Deed.all[rng.below(Deed.all.size)] }
    match deed {
      :try_one | :try_and_undo => {
        (mine, before) = (kept(tab), listed(tab))
        try_song(tab, 5 + rng.below(3))
        is_replaced = kept(tab) != mine
        if is_own_work and is_replaced {
          expect listed(tab).first() == mine
        } else {
          expect listed(tab) == before
        }

        if deed == :try_and_undo {
          for _ in 0..2 { tab.click("Undo") }
        } else if is_replaced {
          is_own_work = false
        }
      }
      :edit_bar | :edit_and_change_back => {
        switch_beats(tab)
        if deed == :edit_and_change_back { switch_beats(tab) }
        is_own_work = true
      }
      :edit_and_undo => {
        switch_beats(tab)
        tab.click("Undo")
      }
      :build => use_at(tab, "House", 15, 8 + turn % 3)
    }
  }
}

test "a tried song stays one through each step that leaves it unedited in the player's village" {
  set_time_limit(120s)
  between: List<List<Step>> = [
    [:use(:house)],
    [:add_bar],
    [:add_bar, :undo],
    [:undo, :redo, :reload],
    [:start_from(:knoll), :undo],
    [:start_from(:knoll), :pick_earlier(0)],
    [:start_from(:knoll), :pick_earlier(0), :open_link(:with_song(:slope)), :take_song_home],
    [:open_link(:with_song(:slope)), :take_song_home],
    [:open_link(:with_song(:slope)), :use(:house)],
  ]

  first: List<Step> = [:open_link(:with_song(:slope)), :take_song_home]
  compare_with_model(
    first + between[each(0..between.size)] + [:open_link(:with_song(:saddle)), :take_song_home]
  )
}
