// The saddle's ground is one row high in column 14.
fn cell(row: Row) -> Cell { Cell { column: 14, row } }

fn stack(village: Village) -> Text {
  List.filled_by(7, row => Text(village.at(14, row).name)).join(" ")
}

test "a house stands on the ground, and its chimney stands on its roof" {
  var village = Village(:saddle)
  expect stack(village) == "earth air air air air air air"
  village.put_roof(cell(3))
  village.put_chimney(cell(5))
  expect stack(village) == "earth wall wall roof chimney chimney air"
}

test "a roof that's asked for underground makes a cottage, but never flattens a house" {
  var village = Village(:saddle)
  village.put_roof(cell(0))
  expect stack(village) == "earth wall roof air air air air"
  village.put_roof(cell(4))
  village.put_roof(cell(0))
  expect stack(village) == "earth wall wall wall roof air air"
}

test "a chimney brings a cottage, and keeps its top until the roof overtakes it" {
  var village = Village(:saddle)
  village.put_chimney(cell(2))
  expect village == Village(:saddle)
  village.put_chimney(cell(5))
  expect stack(village) == "earth wall roof chimney chimney chimney air"
  village.put_roof(cell(4))
  expect stack(village) == "earth wall wall wall roof chimney air"
  village.put_roof(cell(6))
  village.put_roof(cell(2))
  expect stack(village) == "earth wall roof air air air air"
}

test "a chimney can be taken down without its house" {
  var village = Village(:saddle)
  village.put_chimney(cell(4))
  village.take_down(cell(6))
  expect stack(village) == "earth wall roof chimney chimney air air"
  village.take_down(cell(3))
  expect stack(village) == "earth wall roof air air air air"
  village.take_down(cell(1))
  expect village == Village(:saddle)
}
