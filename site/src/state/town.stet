// The village that's on the page. Its strings and notes are always worked out from its buildings.
import ../rules/presets { preset }
import ../rules/strings { notes_of }

pub var village = preset(:saddle)
pub live notes = notes_of(@village)
