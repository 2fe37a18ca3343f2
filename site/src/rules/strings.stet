// Where the villagers stretch their strings, and how chimneys divide them into notes.
import ./village { Column, Row, Village, columns, rows }

pub type Length = Int where 1 <= it < columns

// A stretch of one row, from the middle of one plot to the middle of another. A string is a Span,
// and so is each of its parts, which is called a note.
pub data Span { row: Row, left: Column, right: Column } where left < right

pub fn Span.length(self) -> Length { @right - @left }

// Two roofs are in the same row, and no earth, wall or other roof comes between them.
pub spec fn see_each_other(village: Village, row: Row, left: Column, right: Column) -> Bool {
  village.at(left, row) == :roof
    and village.at(right, row) == :roof
    and every between in left + 1..right { village.at(between, row) is :air | :chimney }
}

// All the village's strings, in the order of their left ends.
pub fn strings_of(village: Village) -> List<Span> {
  claim every string in result {
    see_each_other(village, string.row, string.left, string.right)
  }

  claim every row in 0..rows {
    every left in 0..columns {
      every right in left + 1..columns {
        if see_each_other(village, row, left, right) { result.has(Span { row, left, right }) }
      }
    }
  }

  // No string is listed twice.
  claim every i in 1..result.size { result[i - 1].left < result[i].left }
  claim are_apart(result)

  // No string slopes, or passes through the hill or through anyone's home.
  claim every string in result { hangs_free(village, string) }

  var found = List<Span>()
  for left in 0..columns {
    // Each plot so far has given the one string that starts there, if it has one.
    invariant every string in found {
      string.left < left and string_from(village, string.left) == string
    }

    invariant every done in 0..left {
      if string_from(village, done) is some(string) { found.has(string) }
    }

    if string_from(village, left) is some(string) { found.push(string) }
  }

  found
}

// This goes by the plots' own numbers, so it doesn't share a mistake in `Village.at`.
spec fn hangs_free(village: Village, string: Span) -> Bool {
  every column in string.left..=string.right {
    plot = village.plots[column]
    if column == string.left or column == string.right {
      plot.storeys > 0 and plot.ground + plot.storeys == string.row
    } else {
      plot.ground <= string.row and (plot.storeys == 0 or plot.ground + plot.storeys < string.row)
    }
  }
}

// Looks to the right from a plot's roof, as far as the first solid thing.
fn string_from(village: Village, left: Column) -> Span? {
  claim if result is some(string) {
    string.left == left and see_each_other(village, string.row, left, string.right)
  }

  claim every row in 0..rows {
    every right in left + 1..columns {
      if see_each_other(village, row, left, right) { result == Span { row, left, right } }
    }
  }

  plot = village.plots[left]
  if not plot.has_house() { return none }
  row = plot.roof_row()
  for right in left + 1..columns {
    match village.at(right, row) {
      :roof => return Span { row, left, right }
      :wall | :earth => return none
      :air | :chimney => continue
    }
  }

  none
}

// The notes of one string, from left to right.
pub fn parts_of(village: Village, string: Span) -> List<Span> {
  claim result.sum(part => Int(part.length())) == string.length()

  // The parts run from one end of the string to the other, with no gap and no overlap.
  claim result.size > 0
    and result[0].left == string.left
    and result[result.size - 1].right == string.right
  claim every i in 1..result.size { result[i - 1].right == result[i].left }
  claim are_apart(result)
  claim every part in result { is_part(village, string, part) }

  var parts = List<Span>(), left = string.left
  for column in string.left + 1..string.right {
    if village.at(column, string.row) == :chimney {
      parts.push(Span { row: string.row, left, right: column })
      left = column
    }
  }

  parts.push(Span { ..string, left })
  parts
}

// A part ends only where its string does or at a chimney, and no chimney touches it in between.
pub spec fn is_part(village: Village, string: Span, part: Span) -> Bool {
  part.row == string.row
    and string.left <= part.left
    and part.right <= string.right
    and (part.left == string.left or is_touched(village, part.left, part.row))
    and (part.right == string.right or is_touched(village, part.right, part.row))
    and every between in part.left + 1..part.right { not is_touched(village, between, part.row) }
}

// The plot's chimney reaches this row. Like `hangs_free`, this doesn't share `Village.at`.
spec fn is_touched(village: Village, column: Column, row: Row) -> Bool {
  plot = village.plots[column]
  1 <= row - plot.ground - plot.storeys <= plot.chimney
}

pub spec fn is_real_note(village: Village, note: Span) -> Bool {
  any string in strings_of(village) { is_part(village, string, note) }
}

// Every note that can be played in the village.
pub fn notes_of(village: Village) -> List<Span> {
  claim every note in result { is_real_note(village, note) }
  claim every string in strings_of(village) {
    every part in parts_of(village, string) { result.has(part) }
  }

  // No note is listed twice, so none is drawn, counted or blown twice.
  claim are_apart(result)

  strings = strings_of(village)
  var notes = List<Span>()
  for done, string in strings {
    invariant every note in notes {
      every later in strings[done..] { not overlap(note, later) }
    }

    notes.append(parts_of(village, string))
  }

  notes
}

spec fn overlap(a: Span, b: Span) -> Bool {
  a.row == b.row and a.left < b.right and b.left < a.right
}

// No two share a stretch of wire. A span overlaps itself, so none is listed twice.
spec fn are_apart(spans: [Span]) -> Bool {
  every j in 0..spans.size {
    every i in 0..j { not overlap(spans[i], spans[j]) }
  }
}
