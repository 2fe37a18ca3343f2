// Keeps the player's own village in the browser's storage, which every tab shares.
import storage
import ../rules/postcard
import ../rules/presets { preset }
import ../rules/showing { Showing }
import ./aside
import ./plain_text
import ./town

live saved =
  storage.slot("village", Text(""), shows_notice: false, on.outside_change: town.follow_other_tab())

// This repeats the saved village while the player is only trying its song. If the two differ, as
// when a write was refused or an older page made it, the song counts as the player's own.
live tried = storage.slot(
  "tried",
  Text(""),
  from_text: plain_text.decode,
  to_text: plain_text.encode,
  shows_notice: false,
  on.outside_change: follow_tried_song(),
)

pub live has_failed = @saved.has_failed

// A tab that was frozen may have missed another's work, so this comes before anything that saves.
pub fn catch_up() {
  @saved.read_again()
  @tried.read_again()
}

pub fn load() -> Showing {
  claim postcard.spells(@saved.value, result.village) or result.village == preset(:saddle)

  kept = postcard.parse(@saved.value) else preset(:saddle)
  Showing.own(kept, postcard.parse(@tried.value) == kept)
}

// The list goes first, since it may be waiting with the village that this writes over.
pub fn save() {
  aside.retry()
  store(postcard.write(town.showing.mine))

  // That may have brought in another tab's village, so `town.showing` is read again.
  if not @saved.has_failed {
    store_tried(if town.showing.is_trying_song { postcard.write(town.showing.mine) } else { "" })
  }
}

// This is the village's only way to storage, so that app.stet can claim what goes there. Once a
// save has been refused, the slot stops following other tabs, and `change` won't erase their work
// as `set` would.
fn store(text: Text) { @saved.change(it => it = copy text) }

fn store_tried(text: Text) {
  if text != @tried.value or @tried.has_failed { @tried.set(text) }
}

// A tab whose village was refused goes on with that one, so this news isn't about its song.
fn follow_tried_song() {
  if not @saved.has_failed { town.follow_other_tab() }
}
