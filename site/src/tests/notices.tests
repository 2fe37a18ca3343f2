// When a notice comes and goes. What one says is tested with the thing that it's about.
import test_tabs { BrowserTab, css, open_tab, wait }
import ../sound/speaker { Speaker }
import ./helpers/controls { click_cell, use_at }
import ./helpers/fakes { Silence }
import ./helpers/menu { choose }
import ./helpers/opening { open_six }
import ./helpers/screen { bars, lengths, no_room, notice, notices }
import ./helpers/villages { bellwether_lengths, broken_link, cottages_link, song_link }

with test_tabs, Speaker = Silence {}

const shared_notice =
  "This is a shared village. Building here sets yours aside, and Undo goes back."

fn open_shared() -> BrowserTab {
  tab = open_six(song_link)
  wait(1s)
  expect notices(tab) == [shared_notice]
  tab
}

test "taking the song home leaves only the song's notice, for its five seconds" {
  tab = open_shared()
  tab.click("Take this song home")
  for time in [0s, 4.9s] {
    wait(time)
    expect notices(tab) == ["The song is in your village. 3 bars need more strings."]
  }

  wait(0.2s)
  expect notices(tab).is_empty()
}

test "the shared village's notice goes with an edit, Undo or a choice in the menu" {
  tab = open_shared()
  label = each("Add a bar", "Undo", "Start from Long Stair")
  if label.starts_with("Start") { choose(tab, label) } else { tab.click(label) }
  expect notices(tab).is_empty()
}

test "the shared village's notice stays for its ten seconds while that village does" {
  tab = open_shared()
  match each("play", "strum", "build elsewhere") {
    "play" => tab.click("Play the song")
    "strum" => use_at(tab, "Strum", 15, 11)
    else => use_at(open_tab("/"), "House", 14, 9)
  }

  wait(8.9s)
  expect notices(tab) == [shared_notice]
  wait(0.2s)
  expect notices(tab).is_empty()
}

test "Undo and Redo bring back no notice" {
  tab = open_shared()
  for label in ["Undo", "Redo"] { tab.click(label) }
  expect lengths(tab) == bellwether_lengths and bars(tab).size == 4 and notices(tab).is_empty()
  tab.click("Take this song home")
  wait(6s)
  for label in ["Undo", "Redo"] {
    tab.click(label)
    expect notices(tab).is_empty()
  }

  expect lengths(tab) == "6" and bars(tab).size == 4
}

// A finger has no aim once it lifts, so the caption can't say it.
test "a tap where a chimney has no room gets a notice" {
  tab = open_tab(cottages_link)
  tab.resize(390, 800)
  tab.click("Chimney")
  tab.finger_down(css("#village"), 80.0, 526.0)
  tab.finger_up()
  expect notices(tab).has(no_room) and lengths(tab) == "3"
}

test "a notice that comes again shows once, as the newest, and has its full time" {
  tab = open_tab(cottages_link)
  tab.click("Chimney")
  for _ in 0..3 { click_cell(tab, 1, 2) }
  expect notices(tab).size == 2 and notice(tab) == no_room
  for _ in 0..3 { tab.visit(broken_link) }
  wait(4s)
  click_cell(tab, 1, 2)
  expect notices(tab).size == 3 and notice(tab) == no_room
  wait(4s)
  expect notices(tab).size == 2 and notice(tab) == no_room
  wait(3s)
  expect notices(tab).is_empty()
}
