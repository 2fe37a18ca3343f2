import test_tabs { BrowserTab, open_tab, wait }
import ../sound/speaker { Speaker }
import ./helpers/controls { use_at }
import ./helpers/fakes { Silence }
import ./helpers/menu { choose }
import ./helpers/opening { open_six }
import ./helpers/screen { notices }
import ./helpers/villages { song_link }

with test_tabs, Speaker = Silence {}

const shared = "This is a shared village. Building here sets yours aside, and Undo goes back."

fn open_link() -> BrowserTab {
  tab = open_six(song_link)
  wait(1s)
  expect notices(tab) == [shared]
  tab
}

test "taking the song home leaves only the song's notice, for its five seconds" {
  tab = open_link()
  tab.click("Take this song home")
  for time in [0s, 4.9s] {
    wait(time)
    expect notices(tab) == ["The song is in your village. 3 bars need more strings."]
  }

  wait(0.2s)
  expect notices(tab).is_empty()
}

test "the notice goes with an edit, Undo or a choice in the menu" {
  tab = open_link()
  label = each("Add a bar", "Undo", "Start from Long Stair")
  if label.starts_with("Start") { choose(tab, label) } else { tab.click(label) }
  expect notices(tab).is_empty()
}

test "the notice stays for its ten seconds while the shared village does" {
  tab = open_link()
  match each("play", "strum", "build elsewhere") {
    "play" => tab.click("Play the song")
    "strum" => use_at(tab, "Strum", 15, 11)
    else => use_at(open_tab("/"), "House", 14, 9)
  }

  wait(8.9s)
  expect notices(tab) == [shared]
  wait(0.2s)
  expect notices(tab).is_empty()
}
