// Helpers that build villages for tests.
import ./song { Bar, Song }
import ./village { Cell, Column, Hill, Row, Village }

// Each roof and each chimney's top is given as (column, row).
pub fn sketch(
  roofs: [(Column, Row)],
  chimneys: [(Column, Row)] = [],
  hill: Hill = :saddle,
) -> Village {
  var village = Village(hill)
  for (column, row) in roofs { village.put_roof(Cell { column, row }) }
  for (column, row) in chimneys { village.put_chimney(Cell { column, row }) }
  village
}

// Generated roofs are seldom level, so this gathers them into four rows, where strings are common.
pub fn crowded(hill: Hill, roofs: [Cell], chimneys: [Cell]) -> Village {
  var village = Village(hill)
  for cell in roofs { village.put_roof(Cell { ..cell, row: 5 + cell.row % 4 }) }
  for cell in chimneys { village.put_chimney(cell) }
  village
}

// Harp Hollow's plots, as they're written in a link.
pub const hollow_plots = "00600040100050100045400010320040001020003000300030500050007000"

// A song for Harp Hollow, with a chord, a solo, a rest and a duet, each for different beats.
pub const four_bars = Song {
  bars: [
    Bar { lengths: [15, 9, 3], beats: 4 },
    Bar { lengths: [20], beats: 1 },
    Bar { lengths: [], beats: 2 },
    Bar { lengths: [16, 3], beats: 8 },
  ],
}
