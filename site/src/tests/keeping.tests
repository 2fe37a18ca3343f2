import test_tabs { BrowserTab, open_blank_tab, open_tab, wait }
import ../sound/speaker { Speaker }
import ./helpers/controls { click_cell }
import ./helpers/fakes { Silence }
import ./helpers/menu { choose, copied_link, earlier_villages }
import ./helpers/opening { open_six }
import ./helpers/screen { caption, houses, lengths, notice }
import ./helpers/stored { keep_elsewhere }
import ./helpers/villages {
  bellwether_lengths, broken_link, cottages_link, long_stair_lengths, opening_lengths,
  six_menu_label,
}

with test_tabs, Speaker = Silence {}

// Two cottages that stand five plots apart.
const far_cottages = "slope-100000000010" + "00".repeat(25)

// The player's own village is Bellwether Knoll, and they've just opened the link.
fn open_link_over_knoll() -> BrowserTab {
  tab = open_tab("/")
  choose(tab, "Start from Bellwether Knoll")
  tab.visit(cottages_link)
  tab
}

test "a bare hill says what to do, has a quiet evening, and can be undone" {
  tab = open_tab("/")
  choose(tab, "Start on a bare slope")
  expect tab.is_visible("0 strings, 0 notes") and tab.is_visible("There’s nothing to play yet.")
  wait(10s)
  tab.click("Call the evening")
  expect caption(tab) == "There are no strings, so the residents stay home tonight."
  wait(10s)
  expect tab.is_visible("Call the evening") and houses(tab) == 0
  tab.click("Undo")
  expect lengths(tab) == opening_lengths
}

test "the village outlasts a reload, and a second tab follows it" {
  (tab, other) = (open_tab("/"), open_tab("/"))
  choose(other, "Start from Long Stair")
  expect lengths(other) == long_stair_lengths
  choose(tab, "Start from Bellwether Knoll")
  tab.reload()
  expect lengths(tab) == bellwether_lengths
  expect lengths(other) == bellwether_lengths and other.is_disabled("Undo")
}

test "a copied link opens the same village for a friend" {
  tab = open_tab("/")
  choose(tab, "Start from Bellwether Knoll")
  friend = open_tab(copied_link(tab), browser: "friend")
  expect lengths(friend) == bellwether_lengths
}

test "a link to the player's own village doesn't call it a shared one" {
  tab = open_link_over_knoll()
  expect notice(tab).starts_with("This is a shared village. Building here sets yours aside")
  click_cell(tab, 5, 2)
  tab.visit(copied_link(tab))
  expect notice(tab) == "That link holds your own village." and lengths(tab) == "3 2"
}

test "opening a link doesn't cost the player their own village" {
  tab = open_link_over_knoll()
  expect lengths(tab) == "3"
  if each(true, false) { tab.click("Undo") } else { tab.reload() }
  expect lengths(tab) == bellwether_lengths
}

test "Redo shows a shared village without keeping it" {
  tab = open_link_over_knoll()
  tab.click("Undo")
  tab.click("Redo")
  expect lengths(tab) == "3"
  tab.reload()
  expect lengths(tab) == bellwether_lengths
}

test "Undo from a second link shows the first without keeping it" {
  tab = open_link_over_knoll()
  tab.visit("/#{far_cottages}")
  expect lengths(tab) == "5"
  tab.click("Undo")
  expect lengths(tab) == "3"
  tab.reload()
  expect lengths(tab) == bellwether_lengths
}

test "building on a shared village makes it the player's own" {
  tab = open_link_over_knoll()
  tab.click("Undo")
  tab.click("Redo")
  click_cell(tab, 5, 2)
  expect lengths(tab) == "3 2"
  tab.reload()
  expect lengths(tab) == "3 2"
}

test "undoing a build on a shared village, and then its link, gives the player their own back" {
  tab = open_link_over_knoll()
  click_cell(tab, 5, 2)
  tab.click("Undo")
  tab.click("Undo")
  expect lengths(tab) == bellwether_lengths
  tab.reload()
  expect lengths(tab) == bellwether_lengths
}

test "undoing a stray tap on a shared village keeps the player's own again" {
  tab = open_six()
  tab.visit(cottages_link)
  click_cell(tab, 5, 2)
  expect lengths(tab) == "3 2"
  tab.click("Undo")
  expect lengths(tab) == "3"
  is_redone = each(false, true)
  if is_redone { tab.click("Redo") }
  tab.reload()
  expect lengths(tab) == if is_redone { "3 2" } else { "6" }
  expect earlier_villages(tab) == [six_menu_label]
}

test "a shared village stays in view while the player builds their own in another tab" {
  tab = open_six()
  other = open_tab(cottages_link)
  click_cell(tab, 10, 9)
  expect lengths(tab) == "6 4" and lengths(other) == "3"
  other.click("Undo")
  expect lengths(other) == "6 4" and other.is_disabled("Undo")
  other.click("Redo")
  expect lengths(other) == "3" and other.is_disabled("Redo")
  click_cell(other, 5, 2)
  expect lengths(tab) == "3 2" and lengths(other) == "3 2"
  expect earlier_villages(tab) == ["The knoll, 3 houses, 2 notes"]
  expect earlier_villages(other) == ["The knoll, 3 houses, 2 notes"]
}

// A tab that's frozen misses the other tabs' writes.
test "a tab that missed another's work doesn't write over it" {
  tab = open_link_over_knoll()
  keep_elsewhere(tab, far_cottages, is_heard: false)
  tab.click("Undo")
  tab.reload()
  expect lengths(tab) == "5"
}

test "a broken link and a broken save leave the opening village" {
  tab = open_blank_tab()
  tab.store(:local, "village", each("\{", `"knoll-ff"`))
  tab.visit(broken_link)
  expect tab.is_visible("That link doesn’t hold a village.") and lengths(tab) == opening_lengths
  choose(tab, "Start from Bellwether Knoll")
  tab.reload()
  expect lengths(tab) == bellwether_lengths
}

test "building goes on when storage is full" {
  tab = open_tab("/")
  tab.set_storage_full(true)
  choose(tab, "Start from Bellwether Knoll")
  expect lengths(tab) == bellwether_lengths
}

test "Undo and Redo are saved too" {
  tab = open_tab("/")
  choose(tab, "Start from Bellwether Knoll")
  tab.click("Undo")
  expect lengths(open_tab("/")) == opening_lengths
  tab.click("Redo")
  expect lengths(open_tab("/")) == bellwether_lengths
}
