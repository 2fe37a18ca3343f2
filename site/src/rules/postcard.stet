// A village as one word, to save or to put in a link. It's the hill's name, a dash, and then two
// hex digits for each plot, which are its storeys and its chimney's height.
import ./village { Cell, Hill, Plot, Row, Village, columns }

pub spec fn spells(text: Str, village: Village) -> Bool {
  (name, some(digits)) = text.cut('-') else return false
  name == village.hill.name
    and digits.size == 2 * columns
    and every column in 0..columns { spells_plot(digits, column, village.plots[column]) }
}

spec fn spells_plot(digits: Str, column: Int, plot: Plot) -> Bool {
  digit_of(digits[2 * column]) == plot.storeys and digit_of(digits[2 * column + 1]) == plot.chimney
}

pub fn write(village: Village) -> Text {
  claim spells(result, village)

  var digits = ""
  for column, plot in village.plots {
    invariant digits.size == 2 * column
    invariant every done in 0..column { spells_plot(digits, done, village.plots[done]) }

    digits.add(plot.storeys.hex(1) + plot.chimney.hex(1))
  }

  proof cut_join(village.hill.name, '-', digits)
  "{village.hill.name}-{digits}"
}

pub fn parse(text: Str) -> Village? {
  // A damaged link is never taken for some other village, and a whole one is never refused.
  claim if result is some(village) { spells(text, village) }
  claim every meant: Village {
    if spells(text, meant) { result == meant }
  }

  (name, some(digits)) = text.cut('-') else return none
  if digits.size != 2 * columns { return none }
  var village = Village(try Hill.from_name(name))
  for column in 0..columns {
    invariant every done in 0..column { spells_plot(digits, done, village.plots[done]) }

    storeys = try digits[2 * column].to_digit(16)
    chimney = try digits[2 * column + 1].to_digit(16)
    if storeys == 0 {
      if chimney > 0 { return none }
      continue
    }

    roof = try Row.of(village.plots[column].ground + storeys)
    village.put_roof(Cell { column, row: roof })
    village.put_chimney(Cell { column, row: try Row.of(roof + chimney) })
  }

  village
}

pub spec fn leads_to(link: Str, village: Village) -> Bool {
  link.cut('#').1 is some(text) and spells(text, village)
}

// The page's address, with the village in place of whatever follows its #.
pub fn link_to(village: Village, address: Str) -> Text {
  claim leads_to(result, village) and result.cut('#').0 == address.cut('#').0

  (page, text) = (address.cut('#').0, write(village))
  "{page}#{text}"
}

// Every village comes back just as it was, from storage or from a link.
pub proof fn reads_back(village: Village) { claim parse(write(village)) == village }
