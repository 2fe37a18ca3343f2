// Checks that a step has lost none of the player's work. It goes by storage, and not by the model.
import test_tabs { BrowserTab }
import ../../rules/postcard
import ../../rules/song { Song }
import ../../rules/tools { Tool }
import ../../rules/village { Village }
import ../helpers/stored { kept, listed }
import ./model { Step, first_aim, is_from_menu, with_rest, without_first_bar }

// What a reload would find.
pub data Stored { kept: Village, earlier: List<Village> }

pub fn Stored.new(tab: BrowserTab) -> Stored {
  Stored {
    kept: postcard.parse(kept(tab)) else panic("no village is kept"),
    earlier: listed(tab).filter_map(postcard.parse),
  }
}

// These are the only ways to lose a village that the player built, whatever the model says. Another
// tab answers for its own writes. `pushed_off` gathers those that a full list has dropped, and
// `taken` the songs that were new to the player's village when they came home.
pub fn expect_no_loss(
  before: Stored,
  after: Stored,
  step: Step,
  was_shared: Bool,
  edit pushed_off: List<Village>,
  edit taken: List<Song>,
) {
  dropped = before.earlier.filter(village => not after.earlier.has(village))
  expect dropped.is_empty() or (dropped.size == 1 and after.earlier.size == 8)
  pushed_off.extend(dropped)
  was_taken = taken.has(before.kept.song)
  if step is :take_song_home and after.kept != before.kept { taken.push(after.kept.song) }

  if after.kept == before.kept or after.earlier.has(before.kept) { return }
  is_tool_work = Tool.all.any(tool => tool.applied_to(before.kept, first_aim) == after.kept)
  is_song_work =
    after.kept == with_rest(before.kept) or after.kept == without_first_bar(before.kept)
  only_gained_a_song = after.kept.with_song(Song {}) == before.kept
  only_lost_a_tried_song = was_taken and after.kept.with_song(before.kept.song) == before.kept
  expect is_from_menu(before.kept)
    or step is :undo | :other_tab(_)
    or (step is :use(_) | :redo and is_tool_work and not was_shared)
    or (step is :add_bar | :delete_first_bar | :redo and is_song_work and not was_shared)
    or (step is :take_song_home | :redo and (only_gained_a_song or only_lost_a_tried_song))
    or (step is :redo and pushed_off.has(before.kept))
}
