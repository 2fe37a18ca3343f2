// The song's controls stay under the finger that pressed them.
import test_tabs { BrowserTab, css, wait }
import ./player {
  Pointer, Silence, Spot, bars, bellwether, is_still_six, middle_of, open_over_six, press_at,
}
import ./sound/speaker { Speaker }

with test_tabs, Speaker = Silence {}

fn open_song(score: Str, width: Int, height: Int, pointer: Pointer) -> BrowserTab {
  tab = open_over_six("/#knoll.{score}-{bellwether}", width, height, pointer)
  tab.click("OK")
  tab
}

fn open_eight() -> BrowserTab {
  open_song("440045004600470048004a004f004i00", 390, 800, :finger)
}

// Scrolls the control into view, and returns its middle.
fn reach_for(tab: BrowserTab, target: Str) -> Spot {
  tab.hover(target)
  middle_of(tab, target)
}

fn tap_often(tab: BrowserTab, target: Str, count: Int, gap: Duration) {
  spot = reach_for(tab, target)
  for _ in 0..count {
    wait(gap)
    press_at(tab, spot, :finger)
  }
}

fn tune(tab: BrowserTab) -> Text { tab.texts(css(".bar strong")).join(" ") }

test "a second tap on a bar plucks it again" {
  set_time_limit(120s)
  tab = open_eight()
  tab.tap(css("#bar-0"))
  tap_often(tab, css("#bar-6"), 2, 600ms)
  expect Speaker.pluck.calls.map(call => Int(call.args.notes[0].length())) == [4, 15, 15]
  expect bars(tab).size == 8 and is_still_six(tab)
}

test "six taps on one spot move a bar six places" {
  set_time_limit(120s)
  tab = open_eight()
  tab.tap(css("#bar-0"))
  tap_often(tab, "Later", 6, 700ms)
  expect tune(tab) == "5 6 7 8 10 15 4 18"
  tap_often(tab, "Earlier", 6, 700ms)
  expect tune(tab) == "4 5 6 7 8 10 15 18"
}
