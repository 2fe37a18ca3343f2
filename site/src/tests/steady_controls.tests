// The song's controls stay under the finger that pressed them.
import random
import test_tabs { BrowserTab, css, wait }
import ../sound/speaker { Speaker }
import ./helpers/controls { Pointer, Spot, middle_of, press_at }
import ./helpers/fakes { Silence }
import ./helpers/opening { open_six }
import ./helpers/screen { bars, lengths }
import ./helpers/stored { is_still_six }
import ./helpers/villages { bellwether_plots }

with test_tabs, Speaker = Silence {}

fn open_shared_song(digits: Str, width: Int, height: Int, pointer: Pointer) -> BrowserTab {
  tab = open_six("/#knoll.{digits}-{bellwether_plots}", width, height, pointer)
  tab.click("OK")
  tab
}

fn open_eight(width: Int = 390, height: Int = 800) -> BrowserTab {
  open_shared_song("440045004600470048004a004f004i00", width, height, :finger)
}

// Scrolls the control into view, and returns its middle.
fn reach_for(tab: BrowserTab, target: Str) -> Spot {
  tab.hover(target)
  middle_of(tab, target)
}

fn tap_often(tab: BrowserTab, target: Str, count: Int, gap: Duration) {
  spot = reach_for(tab, target)
  for _ in 0..count {
    wait(gap)
    press_at(tab, spot, :finger)
  }
}

fn tune(tab: BrowserTab) -> Text { tab.texts(css(".bar strong")).join(" ") }

test "a second tap on a bar plucks it again" {
  set_time_limit(120s)
  tab = open_eight()
  tab.tap(css("#bar-0"))
  tap_often(tab, css("#bar-6"), 2, 600ms)
  expect Speaker.pluck.calls.map(call => Int(call.args.notes[0].length())) == [4, 15, 15]
  expect bars(tab).size == 8 and is_still_six(tab)
}

test "six taps on one spot move a bar six places" {
  set_time_limit(120s)
  tab = open_eight()
  tab.tap(css("#bar-0"))
  tap_often(tab, "Later", 6, 700ms)
  expect tune(tab) == "5 6 7 8 10 15 4 18"
  tap_often(tab, "Earlier", 6, 700ms)
  expect tune(tab) == "4 5 6 7 8 10 15 18"
}

fn space_above_bars(tab: BrowserTab) -> F64 {
  tab.bounding_box(css("#bar-0")).y - tab.bounding_box(css(".bars")).y
}

test "space opens above the bars where the page can't scroll, and goes with the song" {
  set_time_limit(120s)
  tab = open_eight(420, 2400)
  for bar in ["#bar-0", "#bar-6"] { tab.tap(css(bar)) }
  expect space_above_bars(tab) > 100.0
  tab.tap("Undo")
  expect lengths(tab) == "6" and bars(tab).is_empty()
  tab.tap("Add a bar")
  expect space_above_bars(tab) == 0.0
}

// Presses the control with the page scrolled as far up or down as leaves it in sight.
fn expect_to_stay(tab: BrowserTab, target: Str, pointer: Pointer, height: Int, is_low: Bool) {
  wait(1s)
  y = reach_for(tab, target).y
  tab.scroll_by(target, 0.0, y - if is_low { F64(height) - 50.0 } else { 50.0 })
  before = tab.bounding_box(target)
  press_at(tab, middle_of(tab, target), pointer)
  after = tab.bounding_box(target)
  expect (after.x - before.x).abs() <= 1.0 and (after.y - before.y).abs() <= 1.0
}

// A wide window has the controls under the last row, and any other has them under their bar's.
fn expect_controls_by_bar(tab: BrowserTab, is_wide: Bool) {
  bar = tab.bounding_box(css(if is_wide { "#bar-13" } else { ".bar[aria-pressed=true]" }))
  expect 0.0 < tab.bounding_box(css(".editor")).y - bar.y - bar.height < 20.0
}

// The tall windows show the whole page, so they have nothing to scroll.
const windows: List<(Int, Int)> = [(320, 568), (844, 390), (420, 2400), (1090, 700), (1000, 2000)]

test "in any window, a bar or an arrow that's pressed stays where it was" {
  set_time_limit(240s)
  seed = each(0..windows.size)
  (width, height) = windows[seed]
  pointer = if width < 900 { Pointer.finger } else { :mouse }

  // The named chord that lacks a string is taller than the other bars.
  tab = open_shared_song("4400".repeat(8) + "4fca" + "4600".repeat(5), width, height, pointer)
  var rng = random.new(seed)
  for round in 0..4 {
    // The first round makes the village the player's own, and takes bar 9 past bar 10.
    place = if round == 0 { 8 } else { rng.below(14) }
    arrow = if round % 2 == 0 { "Later" } else { "Earlier" }
    for target in [css("#bar-0"), css("#bar-{place}")] + List.filled(4, Text(arrow)) {
      expect_to_stay(tab, target, pointer, height, rng.below(2) == 0)
      expect_controls_by_bar(tab, width >= 700 and height >= 500)
    }

    moved_to = (place + if arrow == "Later" { 4 } else { -4 }).clamp(0, 13)
    expect tab.attribute(css(".bar[aria-pressed=true]"), "id") == "bar-{moved_to}"
  }
}
