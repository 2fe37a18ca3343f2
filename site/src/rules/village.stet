// The village is a grid that's seen from the side. Columns count from the left, and rows from the
// bottom. Each column is one plot of the hill, with room for one house.
import ./song { Song }

pub const columns = 31
pub const rows = 15

pub type Column = Int where 0 <= it < columns
pub type Row = Int where 0 <= it < rows
pub data Cell { column: Column, row: Row }

pub type Filling = earth | wall | roof | chimney | air

// A plot with no storeys is bare. A roof takes one row, and a chimney rises from there.
pub data Plot { ground: Row, storeys: Row = 0, chimney: Row = 0 }
  where ground + storeys + chimney < rows and (storeys > 0 or chimney == 0)

pub fn Plot.has_house(self) -> Bool { @storeys > 0 }
pub fn Plot.is_tower(self) -> Bool { @storeys >= 4 }
pub fn Plot.roof_row(self) -> Row { @ground + @storeys }
pub fn Plot.top_row(self) -> Row { @ground + @storeys + @chimney }

pub fn Plot.at(self, row: Int) -> Filling {
  if row < @ground { return :earth }
  if not @has_house() or row > @top_row() { return :air }
  if row < @roof_row() { return :wall }
  if row == @roof_row() { :roof } else { :chimney }
}

pub type Hill = saddle | knoll | slope

pub table ground_heights(hill: Hill) -> List<Row> {
  :saddle => [5, 6, 6, 6, 5, 5, 4, 4, 3, 3, 2, 2, 1, 1, 1, 1, 1, 1, 1, 2, 2, 2, 3, 3, 4, 4, 5, 5, 5, 5, 4]
  :knoll  => [1, 1, 1, 1, 2, 2, 2, 3, 3, 4, 4, 5, 5, 6, 6, 6, 6, 6, 5, 5, 4, 4, 3, 3, 2, 2, 2, 1, 1, 1, 1]
  :slope  => [1, 1, 1, 1, 1, 1, 2, 2, 2, 2, 2, 3, 3, 3, 3, 4, 4, 4, 4, 5, 5, 5, 6, 6, 6, 7, 7, 7, 8, 8, 8]
}

pub type Village {
  pub readonly hill: Hill,
  pub readonly plots: List<Plot>,
  pub readonly song: Song,
}
  claim @plots.size == columns

  // So the hill's name is enough to save its shape.
  claim every column in 0..columns { @plots[column].ground == ground_heights(@hill)[column] }

pub fn Village.new(hill: Hill) -> Village {
  Village { hill, plots: ground_heights(hill).map(ground => Plot { ground }), song: Song {} }
}

pub fn Village.with_song(self, song: Song) -> Village {
  // Writing a song never changes a building.
  claim result.song == song and result.hill == @hill and result.plots == @plots

  Village { ..self, song }
}

pub fn Village.at(self, column: Column, row: Int) -> Filling {
  // The other claims rely on this function, so these go by the plot's own numbers.
  spec plot = @plots[column]
  spec roof = plot.ground + plot.storeys
  claim (result == :earth) == (row < plot.ground)
  claim (result == :wall) == (plot.ground <= row < roof)
  claim (result == :roof) == (plot.storeys > 0 and row == roof)
  claim (result == :chimney) == (roof < row <= roof + plot.chimney)

  @plots[column].at(row)
}

// Builds a house with its roof in the cell, or moves the roof that the plot has. A chimney keeps
// its top where it was, so that it goes on touching the same strings.
pub fn Village.put_roof(edit self, cell: Cell) {
  spec before = old @plots[cell.column]
  claim if cell.row > before.ground { @at(cell.column, cell.row) == :roof }
  claim changes_only(old self, self, cell.column)

  plot = @plots[cell.column]
  if plot.has_house() and cell.row < plot.ground { return }
  roof = Row.of(max(cell.row, plot.ground + 1)) else return
  chimney = if plot.chimney > 0 { max(plot.top_row() - roof, 0) } else { 0 }
  @plots[cell.column] = Plot { ground: plot.ground, storeys: roof - plot.ground, chimney }
}

// Makes the plot's chimney end in the cell. A bare plot gets a cottage for it to stand on. Nothing
// changes unless the cell is above the roof.
pub fn Village.put_chimney(edit self, cell: Cell) {
  spec before = old @plots[cell.column]
  claim if cell.row > before.ground + max(before.storeys, 1) {
    @at(cell.column, cell.row) == :chimney
  } else {
    identical(self, old self)
  }

  claim changes_only(old self, self, cell.column)

  plot = @plots[cell.column]
  storeys = max(plot.storeys, 1)
  chimney = cell.row - plot.ground - storeys
  if chimney > 0 {
    @plots[cell.column] = Plot { ground: plot.ground, storeys, chimney }
  }
}

// Takes down the chimney or the house that fills the cell.
pub fn Village.take_down(edit self, cell: Cell) {
  claim @at(cell.column, cell.row) is :air | :earth
  claim changes_only(old self, self, cell.column)

  // A house goes only if it's picked, and a miss takes nothing down.
  spec before = old @plots[cell.column]
  claim if before.at(cell.row) == :chimney { @plots[cell.column].storeys == before.storeys }
  claim if before.at(cell.row) is :air | :earth { identical(self, old self) }

  plot = @plots[cell.column]
  match plot.at(cell.row) {
    :chimney => @plots[cell.column] = Plot { ..plot, chimney: 0 }
    :wall | :roof => @plots[cell.column] = Plot { ground: plot.ground }
    :air | :earth => return
  }
}

// Work on one plot never harms a neighbor, and never moves the hill or changes the song.
pub spec fn changes_only(before: Village, after: Village, column: Column) -> Bool {
  after.hill == before.hill
    and after.song == before.song
    and after.plots[column].ground == before.plots[column].ground
    and every other in 0..columns { other == column or after.plots[other] == before.plots[other] }
}
