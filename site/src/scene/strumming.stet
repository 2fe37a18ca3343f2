import ../rules/strings { Span }
import ./layout { Point, plot_x, string_y }

const reach = 12.0

// The note that's under a press, if there is one.
pub fn touched(notes: [Span], point: Point) -> List<Span> {
  crossed(notes, Point { ..point, y: point.y - reach }, Point { ..point, y: point.y + reach })
}

// The notes that a pointer crosses in one straight move.
pub fn crossed(notes: [Span], from: Point, to: Point) -> List<Span> {
  notes.filter(note => crosses(note, from, to))
}

fn crosses(note: Span, from: Point, to: Point) -> Bool {
  y = F64(string_y(note.row))
  if (from.y < y) == (to.y < y) { return false }
  x = from.x + (to.x - from.x) * (y - from.y) / (to.y - from.y)
  F64(plot_x(note.left)) <= x < F64(plot_x(note.right))
}
