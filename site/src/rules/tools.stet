// What the player can do to a cell, and how to say beforehand what it would change.
import ./harmony { note_name }
import ./strings { Span, notes_of }
import ./village { Cell, Village, changes_only }

pub table Tool | label: Str | hint: Str {
  house        | "House"    | "Pick a spot in the sky to raise a roof there. Level roofs get a string."
  chimney      | "Chimney"  | "Pick a spot on a string, and a chimney rises to divide it into two notes."
  remove       | "Remove"   | "Pick a house or a chimney to take it down."
  strum        | "Strum"    | "Sweep across the strings to play them."
}

pub fn Tool.applied_to(self, village: Village, cell: Cell) -> Village {
  claim changes_only(village, result, cell.column)
  claim if self == :strum { result == village }

  var changed = village
  match self {
    :house => changed.put_roof(cell)
    :chimney => changed.put_chimney(cell)
    :remove => changed.take_down(cell)
    :strum => {}
  }

  changed
}

pub const no_room = "There's no room here for a cottage under the chimney."

pub fn Tool.lacks_room(self, village: Village, cell: Cell) -> Bool {
  // This is the one way for a building tool to do nothing in the open air.
  claim result
    == (self is :house | :chimney
      and village.at(cell.column, cell.row) == :air
      and @applied_to(village, cell) == village)

  plot = village.plots[cell.column]
  self == :chimney and not plot.has_house() and plot.ground <= cell.row <= plot.ground + 1
}

pub data Change { gained: List<Span>, lost: List<Span> }

pub fn Change.between(before: Village, after: Village) -> Change {
  // The preview names every note that would come or go, and no other.
  claim every note: Span {
    (was_there, is_there) = (notes_of(before).has(note), notes_of(after).has(note))
    result.gained.has(note) == (is_there and not was_there)
      and result.lost.has(note) == (was_there and not is_there)
  }

  (had, has) = (notes_of(before), notes_of(after))
  Change {
    gained: has.filter(note => not had.has(note)),
    lost: had.filter(note => not has.has(note)),
  }
}

pub fn Change.describe(self) -> Text {
  var sentences = List<Text>()
  if not @gained.is_empty() { sentences.push("Adds {listed(@gained)}.") }
  if not @lost.is_empty() { sentences.push("Loses {listed(@lost)}.") }
  if sentences.is_empty() { "No string changes." } else { sentences.join(" ") }
}

fn listed(notes: [Span]) -> Text {
  if notes.size > 4 { return "{notes.size} notes" }
  notes.map(note => "{note_name(note.length())} ({note.length()})").join(", ")
}
