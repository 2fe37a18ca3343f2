// The village that's on the page. Its strings and notes are always worked out from its buildings.
import storage
import extra/undo
import widgets/toasts
import ../rules/postcard
import ../rules/presets { preset }
import ../rules/showing { Showing, Way }
import ../rules/strings { notes_of }
import ../rules/village { Village }
import ./aside
import ./plain_text

live saved =
  storage.slot("village", Text(""), shows_notice: false, on.outside_change: follow_other_tab())

// This repeats the saved village while the player is only trying its song. If the two differ, as
// when a write was refused or an older page made it, the song counts as the player's own.
live tried = storage.slot(
  "tried",
  Text(""),
  from_text: plain_text.decode,
  to_text: plain_text.encode,
  shows_notice: false,
  on.outside_change: follow_tried_song(),
)

pub var showing = load()
pub var history = undo.History<Showing>.new()
pub live village = @showing.village
pub live notes = notes_of(@village)
pub live song = @village.song
pub live can_take_song_home = @showing.with_song_taken_home() is not none

// Takes what a tool, or an edit to the song, has made of the village that's showing.
pub fn build(next: Village) {
  if @showing.is_shared and next != @showing.mine { aside.put(@showing.mine, none) }
  change_to(next, :building)
  save()
}

// Takes a choice in the menu.
pub fn start_from(next: Village) {
  catch_up()
  if next != @showing.mine { aside.put(@showing.mine, copy next) }
  change_to(next, :menu)
  save()
}

// Takes the player's own village, with the song of the shared one that's showing.
pub fn go_home(next: Village) {
  // A song of their own is out of sight, and Undo wouldn't bring it back after a reload. One that
  // they were only trying is still in its link.
  if @showing.has_own_song() and next.song != @showing.mine.song { aside.put(@showing.mine, none) }
  change_to(next, :taking_home)
  save()
}

fn change_to(next: Village, way: Way) {
  // So what app.stet claims of this call holds of what then shows.
  claim @showing == (old @showing).replaced_by(next, way)

  // Each change is an Undo step, but choosing the village that's already showing isn't.
  if way != :menu or next != @village { @history.record(@showing) }
  @showing = @showing.replaced_by(next, way)
}

// Shows a village without saving it over the player's own.
pub fn visit(next: Village) {
  if next != @village { step_to_shared(next) }
}

fn step_to_shared(next: Village) {
  @history.record(@showing)
  @showing = Showing.shared(next, @showing)
}

pub fn step_back() {
  catch_up()
  if @history.undo(edit @showing) { save() }
}

pub fn step_forward() {
  catch_up()
  if @history.redo(edit @showing) { save() }
}

// A tab that was frozen may have missed another's work, so this comes before anything that saves.
pub fn catch_up() {
  @saved.read_again()
  @tried.read_again()
}

fn load() -> Showing {
  claim postcard.spells(@saved.value, result.village) or result.village == preset(:saddle)

  kept = postcard.parse(@saved.value) else preset(:saddle)
  Showing.own(kept, postcard.parse(@tried.value) == kept)
}

// The list goes first, since it may be waiting with the village that this writes over.
fn save() {
  aside.retry()
  store(postcard.write(@showing.mine))
  if not @saved.has_failed {
    store_tried(if @showing.is_trying_song { postcard.write(@showing.mine) } else { "" })
  }
}

// This is the village's only way to storage, so that app.stet can claim what goes there. Once a
// save has been refused, the slot stops following other tabs, and `change` won't erase their work
// as `set` would.
fn store(text: Text) { @saved.change(it => it = copy text) }

fn store_tried(text: Text) {
  if text != @tried.value or @tried.has_failed { @tried.set(text) }
}

// A tab whose village was refused goes on with that one, so this news isn't about its song.
fn follow_tried_song() {
  if not @saved.has_failed { follow_other_tab() }
}

// The history goes, or Undo would erase the other tab's work. A shared village stays in view.
fn follow_other_tab() {
  before = @showing
  @showing = load()
  @history.clear()
  if before.is_shared { step_to_shared(before.village) }
}

// The notice goes once everything has been stored. After it's dismissed, it returns only if more is
// at stake: the village as well as the list, or another village on the list.
task warn_of_refusal {
  run while @saved.has_failed or aside.has_failed
  restart on @saved.has_failed, aside.villages

  warning = if @saved.has_failed {
    "This browser won’t store your village, so it isn’t being kept."
  } else {
    "This browser won’t store the list of earlier villages, so the one that you left isn’t being kept."
  }

  _ = await toasts.show_with_button(warning, "OK", kind: :error, duration: 0s)
}
