// Where the village's grid lies in the picture.
import ../rules/strings { Span }
import ../rules/village { Cell, Column, Row }

pub const width = 1280
pub const height = 640
pub const plot_width = 40
pub const row_height = 36

const baseline = 616

// The middle of a plot.
pub fn plot_x(column: Int) -> Int { plot_width * (column + 1) }

// The bottom of a row.
pub fn floor_y(row: Int) -> Int { baseline - row_height * row }

// Strings are tied just above the peak of a roof.
pub fn string_y(row: Int) -> Int { floor_y(row) - 25 }

pub fn middle_x(span: Span) -> Int { (plot_x(span.left) + plot_x(span.right)) / 2 }

pub data Point { x: F64, y: F64 }

pub fn Point.cell(self) -> Cell? {
  column = try (@x / F64(plot_width) - 1.0).round().to_int()
  row = try ((F64(baseline) - @y) / F64(row_height)).floor().to_int()
  Cell { column: try Column.of(column), row: try Row.of(row) }
}

// A number below `limit` that looks random, but is the same each time the picture is drawn.
pub fn scatter(seed: Int, limit: Int) -> Int { (seed + 11) * (seed + 37) * 7919 % 1009 % limit }
