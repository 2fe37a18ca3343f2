// A gust crosses the village from the left, and sounds each note in its path as it reaches the
// middle of it. So the village's layout is also a tune.
import ./strings { Span }

pub table Wind | label: Str | reach: Int | time_per_plot: Duration | lull: Duration
    | strength: F64 {
  calm   | "Calm"   | 0 | 0ms   | 0s     | 0.0
  breeze | "Breeze" | 2 | 190ms | 1500ms | 0.6
  gale   | "Gale"   | 7 | 90ms  | 400ms  | 0.9
}

pub data Gust { id: Int, row: Int, wind: Wind }

pub fn Gust.catches(self, note: Span, column: Int) -> Bool {
  (note.row - @row).abs() <= @wind.reach and (note.left + note.right) / 2 == column
}
