// Taking a shared village's song home to the player's own.
import test_tabs { css, open_tab, wait }
import ../rules/sketch { hollow_plots }
import ../rules/village { Cell }
import ../sound/speaker { Speaker }
import ./helpers/controls { pick_bar, use_at }
import ./helpers/fakes { Silence }
import ./helpers/hearing { bowed_during, play }
import ./helpers/menu { copied_link, earlier_villages, pick_earlier }
import ./helpers/opening { four_bars_shown, open_four_bars, open_six }
import ./helpers/screen { bars, caption, houses, lengths, notice }
import ./helpers/villages { bellwether_plots, opening_lengths, six_plots, song_link }
import ./visits/driver { compare_with_model }
import ./visits/model { Source, Step, back_and_forth }

with test_tabs, Speaker = Silence {}

const take_home = "Take this song home"

const score = "4fa61i0020008860"

const sent: List<Text> = [
  "Bar 1 15 10 6 C major 4 beats",
  "Bar 2 18 1 beat",
  "Bar 3 Rest 2 beats",
  "Bar 4 8 6 8 beats",
]

const sent_in_six: List<Text> = [
  "{sent[0]} Needs 15, 10",
  "{sent[1]} Needs 18",
  sent[2],
  "{sent[3]} Needs 8",
]

test "the button shows only on a shared village that has a song" {
  tab = open_tab("/")
  expect not tab.is_visible(take_home)
  tab.visit("/#knoll-{bellwether_plots}")
  expect not tab.is_visible(take_home)
  tab.visit(song_link)
  expect tab.is_visible(take_home)
  pick_bar(tab, 2)
  tab.click("2 beats")
  expect not tab.is_visible(take_home)
  tab.click("Undo")
  expect tab.is_visible(take_home)
}

test "the song comes home to the player's village, and is kept and shared with it" {
  tab = open_tab(song_link)
  if each(false, true) { tab.click(take_home) } else { tab.press_in(take_home, "enter") }
  at_home = ["{sent[0]} Needs 10"] + sent[1..]
  expect lengths(tab) == opening_lengths and bars(tab) == at_home
  expect notice(tab) == "The song is in your village. 1 bar needs more strings."
  expect not tab.is_visible(take_home) and tab.is_focused(css(".song"))
  tab.reload()
  expect lengths(tab) == opening_lengths and bars(tab) == at_home and not tab.is_visible(take_home)
  expect copied_link(tab) == "/#saddle.{score}-{hollow_plots}"
}

test "a song that the village can't play arrives whole, and sounds as its strings are built" {
  tab = open_six(song_link)
  tab.click(take_home)
  expect houses(tab) == 2 and lengths(tab) == "6" and bars(tab) == sent_in_six
  expect notice(tab) == "The song is in your village. 3 bars need more strings."
  expect tab.is_disabled("Play the song") and earlier_villages(tab).is_empty()
  use_at(tab, "House", 14, 9)
  expect play(tab, 6s) == ["0.00:", "3.00:", "3.75:", "5.25: 8 6"]
}

test "taking a song home is one Undo step" {
  tab = open_six(song_link)
  shared = lengths(tab)
  tab.click(take_home)
  tab.click("Undo")
  expect lengths(tab) == shared and bars(tab) == sent and tab.is_visible(take_home)
  tab.click("Redo")
  expect lengths(tab) == "6" and bars(tab) == sent_in_six and bars(open_tab("/")) == sent_in_six
  tab.click("Undo")
  tab.reload()
  expect lengths(tab) == "6" and bars(tab).is_empty()
}

test "the residents carry on at the same bar, on the notes of the player's village" {
  tab = open_tab(song_link)
  expect play(tab, 1s) == ["0.00: 15 10 6"]

  // These times count from the press, a second into the song.
  expect bowed_during(11s, () => tab.click(take_home))
    == ["0.00:", "2.00: 18", "2.75:", "4.25: 8 6", "10.25: 18 9 6"]
}

test "the song joins what another tab has built meanwhile, and reaches that tab" {
  tab = open_six(song_link)
  other = open_tab("/")
  use_at(other, "House", 14, 9)
  tab.click(take_home)
  for shown in [tab, other] {
    expect houses(shown) == 3 and lengths(shown) == "6 8"
    expect bars(shown) == sent_in_six[..3] + [sent[3]]
  }

  expect copied_link(tab)
    == "/#knoll.{score}-80000000000070000000000000003000000000000000000000000000000000"
}

test "a song that comes back on the player's own buildings is taken home like any other" {
  tab = open_six("/#knoll.2600-{six_plots}")
  tab.click(take_home)
  expect notice(tab) == "The song is in your village."
  expect not tab.is_visible(take_home)
  tab.click("Undo")
  expect tab.is_visible(take_home) and bars(tab) == ["Bar 1 6 2 beats"]
  tab.click("Redo")
  expect not tab.is_visible(take_home)
  tab.reload()
  expect bars(tab) == ["Bar 1 6 2 beats"]
  tab.click("Call the evening")
  wait(7s)
  expect caption(tab) == "The residents play E4."
}

test "a song that the player already had is set aside with its village, and outlasts a reload" {
  tab = open_four_bars()
  tab.visit(song_link)
  tab.click(take_home)
  tab.reload()
  expect copied_link(tab) == "/#saddle.{score}-{hollow_plots}"
  expect earlier_villages(tab) == ["The saddle, 18 houses, 10 notes, 4 bars"]
  pick_earlier(tab, 0)
  expect lengths(tab) == opening_lengths and bars(tab) == four_bars_shown
}

test "taking the same song again goes home in one step, and sets nothing aside" {
  tab = open_six(song_link)
  tab.click(take_home)
  tab.visit(song_link)
  tab.click(take_home)
  expect bars(tab) == sent_in_six and earlier_villages(tab).is_empty()
  tab.click("Undo")
  expect bars(tab) == sent and tab.is_visible(take_home)
}

test "the longest song comes home, though no bar of it can be played" {
  longest = "8uts".repeat(32)
  tab = open_six("/#knoll.{longest}-{bellwether_plots}")
  tab.click(take_home)
  expect notice(tab) == "The song is in your village. 32 bars need more strings."
  expect copied_link(tab) == "/#knoll.{longest}-{six_plots}"
}

test "a finger takes a song home on a small phone, and leaves no other button in its place" {
  set_time_limit(120s)
  tab = open_tab(song_link)
  tab.resize(320, 568)
  expect not tab.overflows_horizontally(css("html"))
  button = tab.bounding_box(take_home)
  reach = button.y + button.height - tab.bounding_box(css(".song")).y
  tab.tap(take_home)
  expect lengths(tab) == opening_lengths and bars(tab).size == 4
  expect tab.bounding_box(css(".actions")).y - tab.bounding_box(css(".song")).y > reach
}

test "a tab that missed another's buildings or song loses neither by taking a song home" {
  // In the second case, the other tab has deleted one of the player's two bars.
  missed = each(Source.built(:saddle, [Cell { column: 9, row: 3 }], []), :in_history(1))
  opening: List<Step> = [:add_bar, :add_bar, :open_link(:with_song(:slope))]
  compare_with_model(opening + [:other_tab(missed), :take_song_home, :undo, :redo], is_frozen: true)
}

test "a song that's taken home over another pushes only the oldest off a full list" {
  compare_with_model(
    [:add_bar, :open_link(:with_song(:slope)), :take_song_home, :undo, :redo],
    earlier_count: 8,
  )
}

test "a shared village that's just the same as the player's goes home in one step" {
  opening: List<Step> = [:open_link(:with_song(:slope)), :other_tab(:with_song(:slope))]
  compare_with_model(opening + [:take_song_home] + back_and_forth)
}
