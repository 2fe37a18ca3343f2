// The village that's on the page. Its strings and notes are always worked out from its buildings.
import storage
import extra/undo
import ../rules/postcard
import ../rules/presets { preset }
import ../rules/strings { notes_of }
import ../rules/village { Village }

// A village is shared while it's just as it came from a link. Each step of the history says so too,
// since Undo and Redo mustn't save such a village over the player's own.
pub data Showing { village: Village, is_shared: Bool }

live saved = storage.slot("village", Text(""), on.outside_change: follow_other_tab())

pub var showing = load()
pub var history = undo.History<Showing>.new()
pub live village = @showing.village
pub live notes = notes_of(@village)

pub fn change_to(next: Village) {
  visit(next)
  @showing.is_shared = false
  save()
}

// Shows a village without saving it over the player's own.
pub fn visit(next: Village) {
  if next == @village { return }
  @history.record(@showing)
  @showing = Showing { village: next, is_shared: true }
}

pub fn step_back() {
  if @history.undo(edit @showing) { save() }
}

pub fn step_forward() {
  if @history.redo(edit @showing) { save() }
}

fn load() -> Showing {
  Showing { village: postcard.parse(@saved.value) else preset(:saddle), is_shared: false }
}

fn save() {
  if not @showing.is_shared { @saved.set(postcard.write(@village)) }
}

// The history goes, or Undo would erase the other tab's work.
fn follow_other_tab() {
  @showing = load()
  @history.clear()
}
