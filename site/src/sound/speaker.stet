// All that the page sounds goes through this port, so that a test can listen.
import ../rules/strings { Span }

// A string hums when it rings in sympathy.
pub type Touch = plucked | blown | hummed

pub port Speaker {
  switch(is_on: Bool)
  sound(note: Span, touch: Touch, strength: F64)

  // Lifts any bows that are playing, and bows these notes in their place.
  bow(notes: [Span], time: Duration)
  whoosh(time: Duration, strength: F64)
}
