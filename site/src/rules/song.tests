import ./presets { preset }
import ./strings { notes_of }

fn song_of(edits: [Edit]) -> Song {
  var song = Song {}
  for song_edit in edits { song = song.edited(song_edit) }
  song
}

test "a bar keeps its lengths in order, and refuses a fourth" {
  song = song_of([:append(Bar {})] + [9, 3, 15, 9].map(length => Edit.alter(0, :put_in(length))))
  expect song.bars == [Bar { lengths: [15, 9, 3], beats: 4 }]
  expect song.refusal(:alter(0, :put_in(9))) is none
  expect (song.refusal(:alter(0, :put_in(20))) else "").contains("three lengths")
  expect song.edited(:alter(0, :put_in(20))) == song
  expect song.edited(:alter(0, :take_out(9))).bars == [Bar { lengths: [15, 3] }]
  expect song.edited(:alter(0, :last_for(8))).bars[0].time() == 6s
}

test "a song takes 32 bars, and refuses a 33rd" {
  append = Edit.append(Bar {})
  expect song_of(List.filled(31, append)).refusal(append) is none
  full = song_of(List.filled(32, append))
  expect full.bars.size == 32 and full.edited(append) == full
  expect (full.refusal(append) else "").contains("32 bars")
}

test "bars move and go, and an edit past either end changes nothing" {
  song = Song { bars: beat_choices.map(beats => Bar { beats }) }
  (song_edit, expected) = each(
    (Edit.move_earlier(1), "2148"),
    (:move_later(2), "1284"),
    (:delete(1), "148"),
    (:move_earlier(0), "1248"),
    (:move_later(3), "1248"),
    (:delete(4), "1248"),
    (:alter(4, :last_for(1)), "1248"),
  )
  expect song.edited(song_edit).bars.map(bar => "{bar.beats}").join("") == expected
}

test "a bar is played whole or not at all" {
  notes = notes_of(preset(:saddle))
  (whole, lacking) = (Bar { lengths: [15, 9, 3] }, Bar { lengths: [30, 16, 4] })
  expect whole.played_on(notes).map(note => note.length()) == [15, 9, 3]
  expect lacking.played_on(notes).is_empty() and lacking.needs(notes) == [30, 4]
  expect Song { bars: [lacking, whole] }.would_sound(notes)
  expect not Song { bars: [lacking, Bar {}] }.would_sound(notes)
}
