test "a day has nine hours, the song once, a turn for each chord and one more to come home" {
  (song_size, chord_count) = (each(0, 1, 2, 32), each(0..=6))
  var expected = List.filled_by(9, hour => Time.day(hour)) + [:dusk]
  expected.append(List.filled_by(song_size, place => Time.song(place)))
  if chord_count > 0 {
    expected.append(List.filled_by(chord_count + 1, turn => Time.concert(turn)))
  }

  expected.append([:night, :day(0)])

  var times: List<Time> = [:day(0)]
  while times.size < expected.size {
    times.push(times[times.size - 1].next(song_size, chord_count))
  }

  expect times == expected
}

test "a concert ends if its chords are taken down" {
  expect Time.concert(4).next(0, 2) == :night and Time.concert(0).next(0, 0) == :night
}
