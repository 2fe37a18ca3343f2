// A village as one word, to save or to put in a link. It's the hill's name, a dash, and then two
// hex digits for each plot, which are its storeys and its chimney's height.
import ./village { Cell, Hill, Row, Village, columns }

pub fn write(village: Village) -> Text {
  digits = village.plots.map(plot => plot.storeys.hex(1) + plot.chimney.hex(1)).join("")
  "{village.hill.name}-{digits}"
}

pub fn parse(text: Str) -> Village? {
  (name, some(digits)) = text.cut('-') else return none
  if digits.size != 2 * columns { return none }
  var village = Village(try Hill.from_name(name))
  for column in 0..columns {
    storeys = try digits[2 * column].to_digit(16)
    chimney = try digits[2 * column + 1].to_digit(16)
    if storeys == 0 {
      if chimney > 0 { return none }
      continue
    }

    roof = try Row.of(village.plots[column].ground + storeys)
    village.put_roof(Cell { column, row: roof })
    village.put_chimney(Cell { column, row: try Row.of(roof + chimney) })
  }

  village
}
