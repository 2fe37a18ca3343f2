import ./sketch { sketch }

fn lengths(village: Village) -> List<Int> { notes_of(village).map(note => Int(note.length())) }

test "only roofs of equal height are strung, whatever ground they stand on" {
  expect strings_of(sketch([(4, 7), (16, 7)])) == [Span { row: 7, left: 4, right: 16 }]
  expect lengths(sketch([(4, 7), (16, 8)])) == []
  expect lengths(sketch([])) == []
}

test "the shortest string joins neighbors, and the longest crosses the whole hill" {
  expect lengths(sketch([(0, 14), (30, 14), (12, 3), (13, 3)])) == [30, 1]
}

test "a house in between passes under a string, shares it or blocks it" {
  expect lengths(sketch([(4, 7), (16, 7), (9, 6)])) == [12]
  expect strings_of(sketch([(4, 7), (16, 7), (9, 7)])).size == 2
  expect lengths(sketch([(4, 7), (16, 7), (9, 8)])) == []
}

test "the hill itself blocks the view" {
  expect lengths(sketch([(2, 5), (28, 5)], hill: :knoll)) == []
  expect lengths(sketch([(2, 6), (28, 6)], hill: :knoll)) == [26]
}

test "a chimney divides each string that it reaches, and no others" {
  roofs: List<(Column, Row)> = [(2, 9), (22, 9), (4, 7), (16, 7)]
  expect lengths(sketch(roofs, [(12, 6)])) == [20, 12]
  expect lengths(sketch(roofs, [(12, 7)])) == [20, 8, 4]

  // The last note is the string between the two cottages that the chimneys stand on.
  expect lengths(sketch(roofs, [(12, 9), (13, 8)])) == [10, 10, 8, 1, 3, 1]
}

test "a chimney doesn't divide a string that's tied to its own roof" {
  expect lengths(sketch([(4, 7), (16, 7)], [(4, 10)])) == [12]
}
