// The village that's on the page, and its Undo steps. Its strings and notes are always worked out
// from its buildings.
import extra/undo
import ../rules/showing { Showing, Way }
import ../rules/strings { notes_of }
import ../rules/village { Village }
import ./aside
import ./keeping

pub var showing = keeping.load()
pub var history = undo.History<Showing>.new()
pub live village = @showing.village
pub live notes = notes_of(@village)
pub live song = @village.song
pub live can_take_song_home = @showing.with_song_taken_home() is not none

// Takes what a tool, or an edit to the song, has made of the village that's showing.
pub fn build(next: Village) {
  if @showing.is_shared and next != @showing.mine { aside.put(@showing.mine, none) }
  change_to(next, :building)
  keeping.save()
}

// Takes a choice in the menu.
pub fn start_from(next: Village) {
  keeping.catch_up()
  if next != @showing.mine { aside.put(@showing.mine, copy next) }
  change_to(next, :menu)
  keeping.save()
}

// Takes the player's own village, with the song of the shared one that's showing.
pub fn go_home(next: Village) {
  // A song of their own is out of sight, and Undo wouldn't bring it back after a reload. One that
  // they were only trying is still in its link.
  if @showing.has_own_song() and next.song != @showing.mine.song { aside.put(@showing.mine, none) }
  change_to(next, :taking_home)
  keeping.save()
}

fn change_to(next: Village, way: Way) {
  // So what app.stet claims of this call holds of what then shows.
  claim @showing == (old @showing).replaced_by(next, way)

  // Each change is an Undo step, but choosing the village that's already showing isn't.
  if way != :menu or next != @village { @history.record(@showing) }
  @showing = @showing.replaced_by(next, way)
}

// Shows a village without saving it over the player's own.
pub fn visit(next: Village) {
  if next != @village { step_to_shared(next) }
}

fn step_to_shared(next: Village) {
  @history.record(@showing)
  @showing = Showing.shared(next, @showing)
}

pub fn step_back() {
  keeping.catch_up()
  if @history.undo(edit @showing) { keeping.save() }
}

pub fn step_forward() {
  keeping.catch_up()
  if @history.redo(edit @showing) { keeping.save() }
}

// The history goes, or Undo would erase the other tab's work. A shared village stays in view.
pub fn follow_other_tab() {
  before = @showing
  @showing = keeping.load()
  @history.clear()
  if before.is_shared { step_to_shared(before.village) }
}
