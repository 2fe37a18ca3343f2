test "a day has nine hours, and a bar for each chord and one more to come home" {
  chord_count = each(0..=6)
  var expected = List.filled_by(9, hour => Time.day(hour)) + [:dusk]
  if chord_count > 0 {
    expected.append(List.filled_by(chord_count + 1, bar => Time.concert(bar)))
  }

  expected.append([:night, :day(0)])

  var times: List<Time> = [:day(0)]
  while times.size < expected.size { times.push(times[times.size - 1].next(chord_count)) }
  expect times == expected
}

test "a concert ends if its chords are taken down" {
  expect Time.concert(4).next(2) == :night and Time.concert(0).next(0) == :night
}
