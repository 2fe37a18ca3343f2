import ./presets { preset }
import ./sketch { crowded, four_bars, hollow_plots, sketch }

test "any village reads back as it was written" (
  hill: Hill,
  roofs: List<Cell>,
  chimneys: List<Cell>,
  song: Song,
) {
  village = crowded(hill, roofs, chimneys).with_song(song)
  expect parse(write(village)) == village
}

test "the format stays as it is, since links outlive the page" {
  expect parse("knoll-a3" + "00".repeat(30)) == sketch([(0, 11)], [(0, 14)], hill: :knoll)
}

test "a damaged or impossible village is refused" {
  start = each(
    "",
    "knoll-",
    "knoll-100",
    "cliff-10",
    "knoll-x0",
    "knoll-é",
    "knoll-01",
    "knoll-e0",
    "knoll-a4",
  )
  expect parse(start + "00".repeat(30)) is none
}

test "a song has its own format, and a village without one has the link that it always had" {
  expect write(preset(:saddle)) == "saddle-{hollow_plots}"
  expect write(preset(:saddle).with_song(four_bars)) == "saddle.4f931k0020008g30-{hollow_plots}"
}

test "a village with a song is refused wherever it's cut off" {
  longest = Song { bars: List.filled(32, Bar { lengths: [30, 29, 1], beats: 8 }) }
  village = preset(:saddle).with_song(each(four_bars, longest))
  text = write(village)
  expect parse(text) == village
  for size in 0..text.size { expect parse(text[..size]) is none }
}

test "a damaged or impossible song is refused" {
  score = each("", "400", "3000", "0000", "4v00", "4990", "4390", "4030", "4903", "4é0", "4.00")
  expect parse("saddle.{score}-{hollow_plots}") is none
  expect parse("saddle.{"4000".repeat(33)}-{hollow_plots}") is none
}
