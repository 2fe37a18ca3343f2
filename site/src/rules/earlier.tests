import ./sketch { crowded, four_bars, sketch }
import ./village { Cell, Column, Hill }

// A slope whose one note has this length.
fn slope(length: Column) -> Village { sketch([(0, 9), (length, 9)], hill: :slope) }

fn listing(villages: [Village]) -> Earlier {
  Earlier { villages: villages.map(village => village) }
}

const full: List<Column> = [8, 7, 6, 5, 4, 3, 2, 1]

test "a ninth village pushes out the oldest, unless that's being picked" {
  var earlier = listing(full.map(slope))
  earlier.set_aside(slope(9), slope(1))
  expect earlier.villages == [9, 8, 7, 6, 5, 4, 3, 1].map(length => slope(length))
  earlier.set_aside(slope(10), each(none, slope(3), Village(:saddle)))
  expect earlier.villages == [10, 9, 8, 7, 6, 5, 4, 3].map(length => slope(length))
}

test "a village that's set aside again moves to the top of a full list" {
  var earlier = listing(full.map(slope))
  earlier.set_aside(slope(5), none)
  expect earlier.villages == [5, 8, 7, 6, 4, 3, 2, 1].map(length => slope(length))
}

test "a bare hill or a ready-built village is set aside only once it's been changed" {
  hill = each(Hill.saddle, :knoll, :slope)
  var village = each(Village(hill), preset(hill)), earlier = listing([])
  earlier.set_aside(village, none)
  expect earlier.villages.is_empty()
  village.put_roof(Cell { column: 0, row: 14 })
  earlier.set_aside(village, none)
  expect earlier.villages == [village]
}

test "a song makes a village a different one, and never a bare or unchanged one" {
  plain = each(Village(:knoll), preset(:saddle))
  (long, short) = (plain.with_song(four_bars), plain.with_song(four_bars.edited(:delete(2))))
  var earlier = listing([])
  for village in [long, short, plain] { earlier.set_aside(village, none) }
  expect earlier.villages == [short, long] and Earlier.parse(earlier.write()) == earlier
}

test "any list reads back as it was written" (built: List<(Hill, List<Cell>, List<Cell>)>) {
  var earlier = listing([])
  for (hill, roofs, chimneys) in built { earlier.set_aside(crowded(hill, roofs, chimneys), none) }
  expect Earlier.parse(earlier.write()) == earlier
}

test "a line that can't be read is skipped, and takes no village's place" (damage: Text, at: u8) {
  var lines = full.map(length => postcard.write(slope(length)))
  lines.insert(Int(at) % 9, each(damage, "", "knoll-ff", `["`, lines[0] + "0"))
  expect Earlier.parse(lines.join("\n")).villages == full.map(slope)
}
