import ./sketch { crowded, sketch }

test "any village reads back as it was written" (
  hill: Hill,
  roofs: List<Cell>,
  chimneys: List<Cell>,
) {
  village = crowded(hill, roofs, chimneys)
  expect parse(write(village)) == village
}

test "the format stays as it is, since links outlive the page" {
  expect parse("knoll-a3" + "00".repeat(30)) == sketch([(0, 11)], [(0, 14)], hill: :knoll)
}

test "a damaged or impossible village is refused" {
  start = each(
    "",
    "knoll-",
    "knoll-100",
    "cliff-10",
    "knoll-x0",
    "knoll-é",
    "knoll-01",
    "knoll-e0",
    "knoll-a4",
  )
  expect parse(start + "00".repeat(30)) is none
}
