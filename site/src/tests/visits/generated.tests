// Visits whose steps are drawn at random, and compared with the model.
import random
import test_tabs
import ../../panels/steadying { Steadier }
import ../../rules/tools { Tool }
import ../../rules/village { Cell, Hill }
import ../../sound/speaker { Speaker }
import ../helpers/fakes { Silence, Unmeasured }
import ./driver { compare_with_model }
import ./model { Source, Step, back_and_forth }

with test_tabs, Speaker = Silence {}, Steadier = Unmeasured {}

type Steps = List<Step> where it.size <= 8

test "the kept village is the one that's showing, or the one that its link was opened over" (
  steps: Steps,
) {
  set_time_limit(120s)
  compare_with_model(steps + back_and_forth, earlier_count: 7)
}

// Reloads and other tabs clear the history, so here they're rare, and it grows deep.
fn long_visit(seed: Int) -> List<Step> {
  var rng = random.new(seed), steps = List<Step>()
  while steps.size < 200 {
    hill = Hill.all[rng.below(3)]
    cells = List.filled_by(8, _ => Cell { column: rng.below(31), row: rng.below(15) })
    sources: List<Source> = [
      :built(hill, cells[..6], cells[6..]),
      :in_history(u8(rng.below(256))),
      :kept,
      :with_song(hill),
    ]
    source = sources[rng.below(4)]
    steps.append(match rng.below(68) {
      0..=17 => [:open_link(source)]
      18..=27 => [:use(Tool.all[rng.below(4)])]
      28..=34 => List.filled(1 + rng.below(8), Step.undo)
      35..=41 => List.filled(1 + rng.below(8), Step.redo)
      42 => [:start_from(hill)]
      43 => [:start_bare(hill)]
      44..=45 => [:copy_link]
      46 => [:open_broken_link]
      47 => [:listen]
      48 => [:reload]
      49..=52 => [:pick_earlier(u8(rng.below(256)))]
      53..=57 => [:add_bar]
      58..=60 => [:delete_first_bar]
      61..=63 => [:take_song_home]
      64..=66 => [:open_link(:with_song(hill)), :take_song_home]
      else => [:other_tab(source)]
    })
  }

  steps
}

test "a long visit keeps the right village at every step" {
  set_time_limit(480s)
  seed = each(0..4)
  compare_with_model(long_visit(seed), earlier_count: 8 - seed)
}

test "starting from the village that a link is showing makes it the player's own" {
  compare_with_model([:open_link(:menu(:slope)), :start_from(:slope), :undo, :redo, :reload])
}

test "a link to the player's own village, while it's showing, leaves it their own" {
  compare_with_model([:start_from(:slope), :open_link(:menu(:slope)), :undo, :redo, :reload])
}

test "a link to the player's own village isn't called shared, even when it follows one that is" {
  compare_with_model([:open_link(:menu(:slope)), :open_link(:kept), :undo, :redo])
}

test "a shared village stays a shared one when another tab keeps the same village" {
  compare_with_model([
    :open_link(:menu(:slope)), :other_tab(:menu(:slope)), :other_tab(:menu(:saddle)), :undo,
  ])
}

// These leave the page on each kind of village, with and without steps to undo and redo.
const openings: List<List<Step>> = [
  [:use(:house), :use(:remove), :undo],
  [:open_link(:menu(:slope))],
  [:open_link(:menu(:slope)), :undo],
  [:open_link(:menu(:slope)), :use(:house)],
  [:open_link(:menu(:slope)), :use(:house), :undo],
]

test "a tab that missed another's write does just what it would have done if it had heard" {
  set_time_limit(120s)
  missed = Step.other_tab(:built(:saddle, [Cell { column: 9, row: 3 }], []))
  next = each(Step.undo, :redo, :use(:house), :add_bar, :start_bare(:knoll), :pick_earlier(0))
  compare_with_model(
    openings[each(0..openings.size)] + [missed, next, :undo],
    earlier_count: 1,
    is_frozen: true,
  )
}

test "a tab that missed another's song doesn't write over it" {
  next = each(Step.use(:house), :add_bar, :start_from(:knoll))
  compare_with_model([:other_tab(:with_song(:knoll)), next, :reload], is_frozen: true)
}

test "a tab that missed another's buildings or song loses neither by taking a song home" {
  // In the second case, the other tab has deleted one of the player's two bars.
  missed = each(Source.built(:saddle, [Cell { column: 9, row: 3 }], []), :in_history(1))
  opening: List<Step> = [:add_bar, :add_bar, :open_link(:with_song(:slope))]
  compare_with_model(opening + [:other_tab(missed), :take_song_home, :undo, :redo], is_frozen: true)
}

test "a song that's taken home over another pushes only the oldest off a full list" {
  compare_with_model(
    [:add_bar, :open_link(:with_song(:slope)), :take_song_home, :undo, :redo],
    earlier_count: 8,
  )
}

test "a shared village that's just the same as the player's goes home in one step" {
  opening: List<Step> = [:open_link(:with_song(:slope)), :other_tab(:with_song(:slope))]
  compare_with_model(opening + [:take_song_home] + back_and_forth)
}

test "a tried song stays one through each step that leaves it unedited in the player's village" {
  set_time_limit(120s)
  between: List<List<Step>> = [
    [:use(:house)],
    [:add_bar],
    [:add_bar, :undo],
    [:undo, :redo, :reload],
    [:start_from(:knoll), :undo],
    [:start_from(:knoll), :pick_earlier(0)],
    [:start_from(:knoll), :pick_earlier(0), :open_link(:with_song(:slope)), :take_song_home],
    [:open_link(:with_song(:slope)), :take_song_home],
    [:open_link(:with_song(:slope)), :use(:house)],
  ]

  first: List<Step> = [:open_link(:with_song(:slope)), :take_song_home]
  compare_with_model(
    first + between[each(0..between.size)] + [:open_link(:with_song(:saddle)), :take_song_home]
  )
}
