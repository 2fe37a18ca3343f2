// All that the page sounds goes through this port, so that a test can listen.
import ../rules/strings { Span }

// A string hums when the wind or another string sets it going.
pub type Touch = plucked | hummed

pub port Speaker {
  switch(is_on: Bool)
  sound(note: Span, touch: Touch, strength: F64)
}
