// Copying a link, and what opening one does to the player's own village.
import test_tabs { open_tab, wait }
import ../panels/steadying { Steadier }
import ../sound/speaker { Speaker }
import ./helpers/controls { click_cell, pick_bar, use_at }
import ./helpers/fakes { Silence, Unmeasured }
import ./helpers/menu { choose, copied_link, earlier_villages }
import ./helpers/opening { open_four_bars, open_link_over_knoll, open_six }
import ./helpers/screen { bars, lengths, notice, notices }
import ./helpers/stored { listed }
import ./helpers/villages {
  bellwether_lengths, cottages_link, far_cottages, six_menu_label, six_plots, song_link,
}
import ./visits/driver { compare_with_model }

with test_tabs, Speaker = Silence {}, Steadier = Unmeasured {}

test "a copied link opens the same village for a friend" {
  tab = open_tab("/")
  choose(tab, "Start from Bellwether Knoll")
  friend = open_tab(copied_link(tab), browser: "friend")
  expect lengths(friend) == bellwether_lengths
}

test "opening a link doesn't cost the player their own village" {
  tab = open_link_over_knoll()
  expect lengths(tab) == "3"
  if each(true, false) { tab.click("Undo") } else { tab.reload() }
  expect lengths(tab) == bellwether_lengths
}

test "Redo shows a shared village without keeping it" {
  tab = open_link_over_knoll()
  tab.click("Undo")
  tab.click("Redo")
  expect lengths(tab) == "3"
  tab.reload()
  expect lengths(tab) == bellwether_lengths
}

test "Undo from a second link shows the first without keeping it" {
  tab = open_link_over_knoll()
  tab.visit("/#{far_cottages}")
  expect lengths(tab) == "5"
  tab.click("Undo")
  expect lengths(tab) == "3"
  tab.reload()
  expect lengths(tab) == bellwether_lengths
}

test "building on a shared village makes it the player's own" {
  tab = open_link_over_knoll()
  tab.click("Undo")
  tab.click("Redo")
  click_cell(tab, 5, 2)
  expect lengths(tab) == "3 2"
  tab.reload()
  expect lengths(tab) == "3 2"
}

test "undoing a build on a shared village, and then its link, gives the player their own back" {
  tab = open_link_over_knoll()
  click_cell(tab, 5, 2)
  tab.click("Undo")
  tab.click("Undo")
  expect lengths(tab) == bellwether_lengths
  tab.reload()
  expect lengths(tab) == bellwether_lengths
}

test "undoing a stray tap on a shared village keeps the player's own again" {
  tab = open_six()
  tab.visit(cottages_link)
  click_cell(tab, 5, 2)
  expect lengths(tab) == "3 2"
  tab.click("Undo")
  expect lengths(tab) == "3"
  is_redone = each(false, true)
  if is_redone { tab.click("Redo") }
  tab.reload()
  expect lengths(tab) == if is_redone { "3 2" } else { "6" }
  expect earlier_villages(tab) == [six_menu_label]
}

test "a shared village stays in view while the player builds their own in another tab" {
  tab = open_six()
  other = open_tab(cottages_link)
  click_cell(tab, 10, 9)
  expect lengths(tab) == "6 4" and lengths(other) == "3"
  other.click("Undo")
  expect lengths(other) == "6 4" and other.is_disabled("Undo")
  other.click("Redo")
  expect lengths(other) == "3" and other.is_disabled("Redo")
  click_cell(other, 5, 2)
  expect lengths(tab) == "3 2" and lengths(other) == "3 2"
  expect earlier_villages(tab) == ["The knoll, 3 houses, 2 notes"]
  expect earlier_villages(other) == ["The knoll, 3 houses, 2 notes"]
}

test "the longest song reaches a reload, a second tab and a friend, unless its link is cut" {
  set_time_limit(120s)
  (other, tab) = (open_tab("/"), open_four_bars())
  for _ in 0..28 { tab.click("C major (15, 5, 3)") }
  (written, link) = (bars(tab), copied_link(tab))
  tab.reload()
  expect written.size == 32 and bars(tab) == written and bars(other) == written
  expect bars(open_tab(link, browser: "friend")) == written

  cut = open_tab(link[..link.size - 1], browser: "another friend")
  expect notice(cut) == "That link doesn’t hold a village." and bars(cut).is_empty()
}

test "a shared song replaces the player's village only once it's edited" {
  set_time_limit(120s)
  link = copied_link(open_four_bars())
  tab = open_six(browser: "friend")

  // Neither a refusal nor an edit that changes nothing counts as building.
  tab.visit(link)
  pick_bar(tab, 1)
  for label in ["20 G2", "4 beats", "Earlier", "Play the song"] { tab.click(label) }
  wait(12s)
  tab.reload()
  expect lengths(tab) == "6" and bars(tab).is_empty() and earlier_villages(tab).is_empty()

  tab.visit(link)
  pick_bar(tab, 2)
  tab.click("2 beats")
  expect earlier_villages(tab) == [six_menu_label]
  expect bars(open_tab("/", browser: "friend"))[1] == "Bar 2 20 2 beats"
  tab.click("Undo")
  tab.reload()
  expect lengths(tab) == "6" and bars(tab).is_empty()
}

test "starting from the village that a link is showing makes it the player's own" {
  compare_with_model([:open_link(:menu(:slope)), :start_from(:slope), :undo, :redo, :reload])
}

test "a link to the player's own village doesn't call it a shared one" {
  tab = open_link_over_knoll()
  expect notice(tab).starts_with("This is a shared village. Building here sets yours aside")
  click_cell(tab, 5, 2)
  tab.visit(copied_link(tab))
  expect notice(tab) == "That link holds your own village." and lengths(tab) == "3 2"
}

test "a link to the player's own village, while it's showing, leaves it their own" {
  compare_with_model([:start_from(:slope), :open_link(:menu(:slope)), :undo, :redo, :reload])
}

test "a link to the player's own village isn't called shared, even when it follows one that is" {
  compare_with_model([:open_link(:menu(:slope)), :open_link(:kept), :undo, :redo])
}

test "a build on the player's own village sets it aside, if it was reached by a second link" {
  tab = open_six(song_link)
  tab.visit("/#knoll-{six_plots}")
  expect notices(tab) == ["That link holds your own village."]
  use_at(tab, "House", 14, 9)
  expect lengths(tab) == "6 8" and listed(tab) == ["knoll-{six_plots}"]
}

test "a shared village stays a shared one when another tab keeps the same village" {
  compare_with_model([
    :open_link(:menu(:slope)), :other_tab(:menu(:slope)), :other_tab(:menu(:saddle)), :undo,
  ])
}
