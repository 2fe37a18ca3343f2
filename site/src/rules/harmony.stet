// How a length sounds, alone and beside another.
import ./strings { Length, Span }

// Every string has the same tension, so its length alone sets its pitch. With this tuning, a length
// of 9 is the A at 220 Hz, and the longest string is a cello's lowest C.
pub const unit_hertz = 1980

// Lengths are simply related if their ratio needs no number above this one.
const largest_simple_term = 6

const note_letters: List<Text> = ["C", "C♯", "D", "E♭", "E", "F", "F♯", "G", "A♭", "A", "B♭", "B"]

pub fn hertz(length: Length) -> F64 { F64(unit_hertz) / F64(length) }

// The nearest key of a piano, counted in semitones from C0.
fn nearest_key(length: Length) -> Int {
  (57.0 + 12.0 * (hertz(length) / 440.0).log2()).round().to_int() else panic("a pitch is finite")
}

pub fn note_letter(length: Length) -> Text { note_letters[nearest_key(length) % 12] }
pub fn note_name(length: Length) -> Text { "{note_letter(length)}{nearest_key(length) / 12}" }

// The lengths as a ratio in lowest terms, such as "6:4:3".
pub fn ratio(lengths: [Length]) -> Text {
  var unit = 0
  for length in lengths { unit = unit.gcd(length) }
  lengths.map(length => "{length / unit}").join(":")
}

// The sum of the ratio's lowest terms. So an octave, 2:1, is simpler than a fifth, 3:2.
pub fn complexity(a: Length, b: Length) -> Int { (a + b) / a.gcd(b) }

pub fn are_simply_related(a: Length, b: Length) -> Bool {
  max(a, b) / a.gcd(b) <= largest_simple_term
}

// The other notes that ring when one is sounded.
pub fn in_sympathy(notes: [Span], sounded: Span) -> List<Span> {
  claim every note in result { notes.has(note) }
  claim every note in notes {
    result.has(note) == (note != sounded and are_simply_related(note.length(), sounded.length()))
  }

  notes.filter(note => note != sounded and are_simply_related(note.length(), sounded.length()))
}

// What the evening air plays over a chord. It rises and falls through the other notes that are
// simply related to most of the chord.
pub fn descant(notes: [Span], chord: [Span]) -> List<Span> {
  scale = notes
    .filter(note => not chord.has(note) and suits(note, chord))
    .sorted_by(note => -note.length())
  if scale.is_empty() { return [] }
  [0, 1, 2, 3, 2, 1].map(step => scale[step % scale.size])
}

fn suits(note: Span, chord: [Span]) -> Bool {
  2 * chord.count(other => are_simply_related(note.length(), other.length())) > chord.size
}
