import test_tabs { css, open_tab, wait }
import ../panels/steadying { Steadier }
import ../rules/sketch { hollow_plots }
import ../sound/speaker { Speaker }
import ./helpers/controls { pick_bar, use_at }
import ./helpers/fakes { Silence, Unmeasured }
import ./helpers/menu { choose, copied_link, earlier_villages, pick_earlier }
import ./helpers/opening { four_bars_shown, open_four_bars, open_six }
import ./helpers/screen { bars, lengths, notice }
import ./helpers/villages { opening_lengths, six_menu_label }

with test_tabs, Speaker = Silence {}, Steadier = Unmeasured {}

test "the longest song reaches a reload, a second tab and a friend, unless its link is cut" {
  set_time_limit(120s)
  (other, tab) = (open_tab("/"), open_four_bars())
  for _ in 0..28 { tab.click("C major (15, 5, 3)") }
  (written, link) = (bars(tab), copied_link(tab))
  tab.reload()
  expect written.size == 32 and bars(tab) == written and bars(other) == written
  expect bars(open_tab(link, browser: "friend")) == written

  cut = open_tab(link[..link.size - 1], browser: "another friend")
  expect notice(cut).starts_with("That link doesn’t hold a village.") and bars(cut).is_empty()
}

test "a shared song replaces the player's village only once it's edited" {
  set_time_limit(120s)
  link = copied_link(open_four_bars())
  tab = open_six(browser: "friend")

  // Neither a refusal nor an edit that changes nothing counts as building.
  tab.visit(link)
  pick_bar(tab, 1)
  for label in ["20 G2", "4 beats", "Earlier", "Play the song"] { tab.click(label) }
  wait(12s)
  tab.reload()
  expect lengths(tab) == "6" and bars(tab).is_empty() and earlier_villages(tab).is_empty()

  tab.visit(link)
  pick_bar(tab, 2)
  tab.click("2 beats")
  expect earlier_villages(tab) == [six_menu_label]
  expect bars(open_tab("/", browser: "friend"))[1] == "Bar 2 20 2 beats"
  tab.click("Undo")
  tab.reload()
  expect lengths(tab) == "6" and bars(tab).is_empty()
}

test "villages that differ only in their songs are each set aside, with their bars counted" {
  set_time_limit(120s)
  (three, four) =
    ("The saddle, 18 houses, 10 notes, 3 bars", "The saddle, 18 houses, 10 notes, 4 bars")
  tab = open_four_bars()
  choose(tab, "Start from Long Stair")
  expect bars(tab).is_empty() and earlier_villages(tab) == [four]
  pick_earlier(tab, 0)
  expect bars(tab) == four_bars_shown
  pick_bar(tab, 3)
  tab.click("Delete")
  choose(tab, "Start from Harp Hollow")
  expect bars(tab).is_empty() and earlier_villages(tab) == [three, four]

  pick_earlier(tab, 0)
  pick_bar(tab, 1)
  for _ in 0..3 { tab.click("Delete") }
  expect copied_link(tab) == "/#saddle-{hollow_plots}"
  choose(tab, "Start on a bare knoll")
  expect earlier_villages(tab) == [three, four]
  tab.click("Add a bar")
  choose(tab, "Start from Long Stair")
  expect earlier_villages(tab) == ["The knoll, 0 houses, 0 notes, 1 bar", three, four]
}

test "two tabs take turns at one song, and lose none of it" {
  (tab, other) = (open_four_bars(), open_tab("/"))
  pick_bar(other, 4)
  other.click("Delete")
  expect bars(tab) == four_bars_shown[..3] and tab.count(css(".editor")) == 0
  use_at(tab, "House", 11, 4)
  other.click("Add a bar")
  expect bars(tab) == four_bars_shown[..3] + ["Bar 4 Rest 4 beats"] and bars(other) == bars(tab)
  expect lengths(tab) == "8 20 6 18 3 16 15 3 9 2 5"
}

test "a song that can't be stored gets the notice, and the next edit tries again" {
  tab = open_four_bars()
  tab.set_storage_full(true)
  tab.click("Add a bar")
  expect notice(tab).starts_with("This browser won’t store your village") and bars(tab).size == 5
  tab.set_storage_full(false)
  tab.click("1 beat")
  expect notice(tab) == ""
  tab.reload()
  expect bars(tab) == four_bars_shown + ["Bar 5 Rest 1 beat"] and lengths(tab) == opening_lengths
}
