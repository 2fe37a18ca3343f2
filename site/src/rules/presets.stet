// A ready-built village for each hill, laid out so that its chords are varied and sweet.
import ./village { Cell, Column, Hill, Row, Village }

pub table village_name(hill: Hill) -> Str {
  :saddle => "Harp Hollow"
  :knoll  => "Bellwether Knoll"
  :slope  => "Long Stair"
}

table roofs(hill: Hill) -> List<(Column, Row)> {
  :saddle => [(1, 12), (3, 10), (4, 6), (6, 9), (7, 5), (9, 7), (10, 6), (12, 2), (13, 4), (15, 5), (17, 2), (18, 3), (20, 5), (22, 6), (24, 7), (25, 9), (27, 10), (29, 12)]
  :knoll  => [(1, 11), (2, 6), (4, 5), (5, 3), (7, 4), (8, 5), (10, 6), (11, 10), (12, 8), (14, 7), (18, 6), (20, 5), (22, 4), (23, 7), (25, 8), (26, 10), (28, 2), (29, 11)]
  :slope  => [(1, 10), (3, 7), (4, 2), (6, 6), (8, 5), (10, 3), (11, 4), (13, 5), (16, 5), (18, 6), (19, 7), (22, 9), (23, 7), (25, 8), (26, 9), (28, 10), (29, 9)]
}

table chimney_tops(hill: Hill) -> List<(Column, Row)> {
  :saddle => [(9, 12), (13, 6)]
  :knoll  => [(11, 11), (18, 8)]
  :slope  => [(19, 10)]
}

pub fn preset(hill: Hill) -> Village {
  var village = Village(hill)
  for (column, row) in roofs(hill) { village.put_roof(Cell { column, row }) }
  for (column, row) in chimney_tops(hill) { village.put_chimney(Cell { column, row }) }
  village
}
