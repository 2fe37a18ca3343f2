// The line under the tools. It says what the tool would do where it's aimed. With no aim, it tells
// of the evening, or by day gives the tool's hint.
import ../rules/harmony { note_name, ratio }
import ../rules/tools { no_room }
import ../state/evening
import ../state/hand

pub fn caption() -> Text {
  cell = hand.aim else return evening_news() else hand.tool.hint
  "Plot {cell.column + 1}, height {cell.row}. {outcome()}"
}

fn outcome() -> Text {
  if hand.aimed_note is some(note) {
    return "Plucks {note_name(note.length())} ({note.length()})."
  }

  if hand.lacks_room { return no_room }
  hand.change?.describe() else hand.tool.hint
}

fn evening_news() -> Text? {
  if evening.chord is some(chord) {
    names = chord.lengths().map(note_name).join(", ")
    if chord.lengths().size == 1 { return "The residents play {names}." }
    return "The residents play {names} ({ratio(chord.lengths())})."
  }

  if evening.time is :song(place) and evening.bar is some(bar) {
    names = bar.lengths.map(note_name).join(", ")
    deed = if evening.bowed.is_empty() { "rest" } else { "play {names}" }
    return "Bar {place + 1} of your song. The residents {deed}."
  }

  match evening.time {
    :day(_) => none
    _ if evening.chords.is_empty() => "There are no strings, so the residents stay home tonight."
    :night => "The residents climb down to bed."
    else => "The residents are climbing up with their bows."
  }
}
