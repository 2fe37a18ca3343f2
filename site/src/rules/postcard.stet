// A village as one word, to save or to put in a link. It's the hill's name, a dash, and then two
// hex digits for each plot, which are its storeys and its chimney's height.
//
// A song goes after the hill's name and a dot. Each bar is four digits in base 32, which are its
// beats and then its lengths, filled out with zeros. The song comes before the plots, since a link
// that lost its end could otherwise pass for a shorter song, or for none.
import ./song { Bar, Beats, Song, max_bars }
import ./strings { Length }
import ./village { Cell, Hill, Plot, Row, Village, columns }

pub spec fn spells(text: Str, village: Village) -> Bool {
  (head, some(digits)) = text.cut('-') else return false
  (name, score) = head.cut('.')
  name == village.hill.name
    and (if score is some(bars) {
      spells_song(bars, village.song)
    } else {
      village.song == Song {}
    })
    and digits.size == 2 * columns
    and every column in 0..columns { spells_plot(digits, column, village.plots[column]) }
}

spec fn spells_plot(digits: Str, column: Int, plot: Plot) -> Bool {
  digit_of(digits[2 * column]) == plot.storeys and digit_of(digits[2 * column + 1]) == plot.chimney
}

spec fn spells_song(digits: Str, song: Song) -> Bool {
  song.bars.size > 0
    and digits.size == 4 * song.bars.size
    and every place in 0..song.bars.size { spells_bar(digits, 4 * place, song.bars[place]) }
}

spec fn spells_bar(digits: Str, at: Int, bar: Bar) -> Bool {
  digit_of(digits[at]) == bar.beats
    and digit_of(digits[at + 1]) == (bar.lengths.get(0) else 0)
    and digit_of(digits[at + 2]) == (bar.lengths.get(1) else 0)
    and digit_of(digits[at + 3]) == (bar.lengths.get(2) else 0)
}

pub fn write(village: Village) -> Text {
  claim spells(result, village)

  var digits = ""
  for column, plot in village.plots {
    invariant digits.size == 2 * column
    invariant every done in 0..column { spells_plot(digits, done, village.plots[done]) }

    digits.add(plot.storeys.hex(1) + plot.chimney.hex(1))
  }

  var head = Text(village.hill.name)
  if not village.song.bars.is_empty() { head.add(".{write_song(village.song)}") }
  proof cut_join(head, '-', digits)
  "{head}-{digits}"
}

fn write_song(song: Song) -> Text {
  claim song.bars.is_empty() or spells_song(result, song)
  claim not result.has('-')

  var digits = ""
  for bar in song.bars {
    digits.push(base_32(bar.beats))
    digits.push(base_32(bar.lengths.get(0) else 0))
    digits.push(base_32(bar.lengths.get(1) else 0))
    digits.push(base_32(bar.lengths.get(2) else 0))
  }

  digits
}

fn base_32(number: Int) -> u8 {
  require 0 <= number < 32

  u8(if number < 10 { '0' + number } else { 'a' + number - 10 })
}

pub fn parse(text: Str) -> Village? {
  // A damaged link is never taken for some other village, and a whole one is never refused.
  claim if result is some(village) { spells(text, village) }
  claim every meant: Village {
    if spells(text, meant) { result == meant }
  }

  (head, some(digits)) = text.cut('-') else return none
  (name, score) = head.cut('.')
  if digits.size != 2 * columns { return none }
  song = if score is some(bars) { try parse_song(bars) } else { Song {} }
  var village = Village(try Hill.from_name(name))
  for column in 0..columns {
    invariant every done in 0..column { spells_plot(digits, done, village.plots[done]) }

    storeys = try digits[2 * column].to_digit(16)
    chimney = try digits[2 * column + 1].to_digit(16)
    if storeys == 0 {
      if chimney > 0 { return none }
      continue
    }

    roof = try Row.of(village.plots[column].ground + storeys)
    village.put_roof(Cell { column, row: roof })
    village.put_chimney(Cell { column, row: try Row.of(roof + chimney) })
  }

  village.with_song(song)
}

fn parse_song(digits: Str) -> Song? {
  claim if result is some(song) { spells_song(digits, song) }
  claim every meant: Song {
    if spells_song(digits, meant) { result == meant }
  }

  if digits.size % 4 != 0 or not (1 <= digits.size / 4 <= max_bars) { return none }
  var bars = List<Bar>()
  for place in 0..digits.size / 4 { bars.push(try parse_bar(digits, 4 * place)) }
  Song { bars }
}

fn parse_bar(digits: Str, at: Size) -> Bar? {
  beats = try Beats.of(try digits[at].to_digit(32))
  bass = try digits[at + 1].to_digit(32)
  middle = try digits[at + 2].to_digit(32)
  top = try digits[at + 3].to_digit(32)
  if (middle > 0 and middle >= bass) or (top > 0 and top >= middle) { return none }

  var lengths = List<Length>()
  if bass > 0 { lengths.push(try Length.of(bass)) }
  if middle > 0 { lengths.push(middle) }
  if top > 0 { lengths.push(top) }
  Bar { lengths, beats }
}

pub spec fn leads_to(link: Str, village: Village) -> Bool {
  link.cut('#').1 is some(text) and spells(text, village)
}

// The page's address, with the village in place of whatever follows its #.
pub fn link_to(village: Village, address: Str) -> Text {
  claim leads_to(result, village) and result.cut('#').0 == address.cut('#').0

  (page, text) = (address.cut('#').0, write(village))
  "{page}#{text}"
}

// Every village comes back just as it was, from storage or from a link.
pub proof fn reads_back(village: Village) { claim parse(write(village)) == village }

// A link that has lost any of its end is refused, so it never opens with less of its song.
pub proof fn refuses_a_cut(village: Village, size: Size) {
  require size < write(village).size
  claim every other: Village { not spells(write(village)[..size], other) }
}
