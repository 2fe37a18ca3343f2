// The names of major and minor chords.
import ./harmony { note_letter }
import ./strings { Length }

// A chord's root, third and fifth have their lengths in this ratio.
table Quality | root: Int | third: Int | fifth: Int {
  major       | 15        | 12         | 10
  minor       | 6         | 5          | 4
}

// Returns a name such as "C major", if the lengths make that chord exactly, in any octaves.
pub fn chord_name(lengths: [Length]) -> Text? {
  [bass, middle, top] = lengths else return none
  triad_name(bass, middle, top)
}

pub fn triad_name(bass: Length, middle: Length, top: Length) -> Text? {
  lengths = [bass, middle, top]
  for quality in Quality.all {
    for root in lengths {
      if lengths.any(third => are_as_in_any_octave(root, third, quality.root, quality.third))
          and lengths.any(fifth => are_as_in_any_octave(root, fifth, quality.root, quality.fifth)) {
        return "{note_letter(root)} {quality.name}"
      }
    }
  }

  none
}

// The lengths are as p is to q, give or take octaves.
fn are_as_in_any_octave(a: Length, b: Length, p: Int, q: Int) -> Bool {
  odd_part(a * q) == odd_part(b * p)
}

fn odd_part(number: Int) -> Int {
  var rest = number
  while rest > 0 and rest % 2 == 0 { rest /= 2 }
  rest
}
