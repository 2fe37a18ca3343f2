// Keeping the player's village through a reload, and among several tabs.
import test_tabs { css, open_blank_tab, open_tab }
import ../panels/steadying { Steadier }
import ../rules/village { Cell }
import ../sound/speaker { Speaker }
import ./helpers/controls { pick_bar, use_at }
import ./helpers/fakes { Silence, Unmeasured }
import ./helpers/menu { choose }
import ./helpers/opening { four_bars_shown, open_four_bars, open_link_over_knoll }
import ./helpers/screen { bars, lengths }
import ./helpers/stored { keep_elsewhere }
import ./helpers/villages {
  bellwether_lengths, broken_link, far_cottages, long_stair_lengths, opening_lengths,
}
import ./visits/driver { compare_with_model }
import ./visits/model { Step }

with test_tabs, Speaker = Silence {}, Steadier = Unmeasured {}

test "the village outlasts a reload, and a second tab follows it" {
  (tab, other) = (open_tab("/"), open_tab("/"))
  choose(other, "Start from Long Stair")
  expect lengths(other) == long_stair_lengths
  choose(tab, "Start from Bellwether Knoll")
  tab.reload()
  expect lengths(tab) == bellwether_lengths
  expect lengths(other) == bellwether_lengths and other.is_disabled("Undo")
}

test "Undo and Redo are saved too" {
  tab = open_tab("/")
  choose(tab, "Start from Bellwether Knoll")
  tab.click("Undo")
  expect lengths(open_tab("/")) == opening_lengths
  tab.click("Redo")
  expect lengths(open_tab("/")) == bellwether_lengths
}

test "a broken link and a broken save leave the opening village" {
  tab = open_blank_tab()
  tab.store(:local, "village", each("\{", `"knoll-ff"`))
  tab.visit(broken_link)
  expect tab.is_visible("That link doesn’t hold a village.") and lengths(tab) == opening_lengths
  choose(tab, "Start from Bellwether Knoll")
  tab.reload()
  expect lengths(tab) == bellwether_lengths
}

test "two tabs take turns at one song, and lose none of it" {
  (tab, other) = (open_four_bars(), open_tab("/"))
  pick_bar(other, 4)
  other.click("Delete")
  expect bars(tab) == four_bars_shown[..3] and tab.count(css(".editor")) == 0
  use_at(tab, "House", 11, 4)
  other.click("Add a bar")
  expect bars(tab) == four_bars_shown[..3] + ["Bar 4 Rest 4 beats"] and bars(other) == bars(tab)
  expect lengths(tab) == "8 20 6 18 3 16 15 3 9 2 5"
}

// A tab that's frozen misses the other tabs' writes.
test "a tab that missed another's work doesn't write over it" {
  tab = open_link_over_knoll()
  keep_elsewhere(tab, far_cottages, is_heard: false)
  tab.click("Undo")
  tab.reload()
  expect lengths(tab) == "5"
}

test "a tab that missed another's song doesn't write over it" {
  next = each(Step.use(:house), :add_bar, :start_from(:knoll))
  compare_with_model([:other_tab(:with_song(:knoll)), next, :reload], is_frozen: true)
}

// These leave the page on each kind of village, with and without steps to undo and redo.
const openings: List<List<Step>> = [
  [:use(:house), :use(:remove), :undo],
  [:open_link(:menu(:slope))],
  [:open_link(:menu(:slope)), :undo],
  [:open_link(:menu(:slope)), :use(:house)],
  [:open_link(:menu(:slope)), :use(:house), :undo],
]

test "a tab that missed another's write does just what it would have done if it had heard" {
  set_time_limit(120s)
  missed = Step.other_tab(:built(:saddle, [Cell { column: 9, row: 3 }], []))
  next = each(Step.undo, :redo, :use(:house), :add_bar, :start_bare(:knoll), :pick_earlier(0))
  compare_with_model(
    openings[each(0..openings.size)] + [missed, next, :undo],
    earlier_count: 1,
    is_frozen: true,
  )
}
