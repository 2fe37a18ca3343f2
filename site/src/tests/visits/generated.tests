// Visits whose steps are drawn at random, and compared with the model.
import random
import test_tabs
import ../../panels/steadying { Steadier }
import ../../rules/tools { Tool }
import ../../rules/village { Cell, Hill }
import ../../sound/speaker { Speaker }
import ../helpers/fakes { Silence, Unmeasured }
import ./driver { compare_with_model }
import ./model { Source, Step, back_and_forth }

with test_tabs, Speaker = Silence {}, Steadier = Unmeasured {}

type Steps = List<Step> where it.size <= 8

test "the kept village is the one that's showing, or the one that its link was opened over" (
  steps: Steps,
) {
  set_time_limit(120s)
  compare_with_model(steps + back_and_forth, earlier_count: 7)
}

// Reloads and other tabs clear the history, so here they're rare, and it grows deep.
fn long_visit(seed: Int) -> List<Step> {
  var rng = random.new(seed), steps = List<Step>()
  while steps.size < 200 {
    hill = Hill.all[rng.below(3)]
    cells = List.filled_by(8, _ => Cell { column: rng.below(31), row: rng.below(15) })
    sources: List<Source> = [
      :built(hill, cells[..6], cells[6..]),
      :in_history(u8(rng.below(256))),
      :kept,
      :with_song(hill),
    ]
    source = sources[rng.below(4)]
    steps.append(match rng.below(68) {
      0..=17 => [:open_link(source)]
      18..=27 => [:use(Tool.all[rng.below(4)])]
      28..=34 => List.filled(1 + rng.below(8), Step.undo)
      35..=41 => List.filled(1 + rng.below(8), Step.redo)
      42 => [:start_from(hill)]
      43 => [:start_bare(hill)]
      44..=45 => [:copy_link]
      46 => [:open_broken_link]
      47 => [:listen]
      48 => [:reload]
      49..=52 => [:pick_earlier(u8(rng.below(256)))]
      53..=57 => [:add_bar]
      58..=60 => [:delete_first_bar]
      61..=63 => [:take_song_home]
      64..=66 => [:open_link(:with_song(hill)), :take_song_home]
      else => [:other_tab(source)]
    })
  }

  steps
}

test "a long visit keeps the right village at every step" {
  set_time_limit(480s)
  seed = each(0..4)
  compare_with_model(long_visit(seed), earlier_count: 8 - seed)
}
