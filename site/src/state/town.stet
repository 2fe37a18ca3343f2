// The village that's on the page. Its strings and notes are always worked out from its buildings.
import extra/undo
import ../rules/presets { preset }
import ../rules/strings { notes_of }
import ../rules/village { Village }

pub var village = preset(:saddle)
pub var history = undo.History<Village>.new()
pub live notes = notes_of(@village)

pub fn change_to(next: Village) {
  if next == @village { return }
  @history.record(@village)
  @village = next
}

pub fn step_back() { @history.undo(edit @village) }
pub fn step_forward() { @history.redo(edit @village) }
