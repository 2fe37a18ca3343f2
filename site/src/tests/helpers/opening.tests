// The ways to open the page at the start of a test.
import test_tabs { BrowserTab, open_blank_tab, open_tab }
import ./controls { Pointer }
import ./menu { choose }
import ./stored { keep_elsewhere }
import ./villages { cottages_link, six_plots }

// With no wind, nothing sounds but what the test plays.
pub fn open_calm() -> BrowserTab {
  tab = open_tab("/")
  tab.click("Calm")
  tab
}

// The player's own village is Six, from an earlier visit.
pub fn open_six(
  address: Str = "/",
  width: Int = 1280,
  height: Int = 800,
  pointer: Pointer = :mouse,
  browser: Str = "tab",
) -> BrowserTab {
  tab = open_blank_tab(browser: browser)
  keep_elsewhere(tab, "knoll-{six_plots}")
  if pointer == :finger { tab.add_touch_screen() }
  if (width, height) != (1280, 800) { tab.resize(width, height) }
  tab.visit(address)
  tab
}

// The player's own village is Bellwether Knoll, and they've just opened the link to the cottages.
pub fn open_link_over_knoll() -> BrowserTab {
  tab = open_tab("/")
  choose(tab, "Start from Bellwether Knoll")
  tab.visit(cottages_link)
  tab
}

// The player has just written `four_bars` in Harp Hollow, in ten edits.
pub fn open_four_bars() -> BrowserTab {
  tab = open_calm()
  for label in [
    "A minor (15, 9, 3)", "Add a bar", "20 G2", "1 beat", "Add a bar", "2 beats", "Add a bar",
    "16 B2", "3 E5", "8 beats",
  ] {
    tab.click(label)
  }

  tab
}

pub const four_bars_shown: List<Text> = [
  "Bar 1 15 9 3 A minor 4 beats",
  "Bar 2 20 1 beat",
  "Bar 3 Rest 2 beats",
  "Bar 4 16 3 8 beats",
]
