// The village that's on the page. Its strings and notes are always worked out from its buildings.
import storage
import extra/undo
import ../rules/postcard
import ../rules/presets { preset }
import ../rules/strings { notes_of }
import ../rules/village { Village }

live saved = storage.slot("village", Text(""), on.outside_change: follow_other_tab())

pub var village = saved_village()
pub var history = undo.History<Village>.new()
pub live notes = notes_of(@village)

pub fn change_to(next: Village) {
  visit(next)
  save()
}

// Shows a village without saving it over the player's own.
pub fn visit(next: Village) {
  if next == @village { return }
  @history.record(@village)
  @village = next
}

pub fn step_back() {
  if @history.undo(edit @village) { save() }
}

pub fn step_forward() {
  if @history.redo(edit @village) { save() }
}

fn saved_village() -> Village { postcard.parse(@saved.value) else preset(:saddle) }
fn save() { @saved.set(postcard.write(@village)) }

// The history goes, or Undo would erase the other tab's work.
fn follow_other_tab() {
  @village = saved_village()
  @history.clear()
}
