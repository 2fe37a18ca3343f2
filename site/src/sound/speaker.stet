// All that the page sounds goes through this port, so that a test can listen.
import ../rules/strings { Span }

// A string hums when it rings in sympathy.
pub type Touch = plucked | blown | hummed

// The song's bars are bowed crisply, so that each ends on time. The residents' own chords linger.
pub type Stroke = crisp | lingering

// A speaker starts a note at once or never. It keeps none for later, when the string may have gone.
pub port Speaker {
  switch(is_on: Bool)

  // Waits a moment for sound that the browser is holding back, and says whether it's getting out.
  wait_for_sound() within forever -> ready | silent

  // Waits until the sound next starts to get out, after a silence.
  next_start() within forever -> started

  sound(note: Span, touch: Touch, strength: F64)

  // Plucks these notes in one instant.
  pluck(notes: [Span])

  // Lifts any bows that are playing, and bows these notes in their place.
  bow(notes: [Span], time: Duration, stroke: Stroke)
  whoosh(time: Duration, strength: F64)
}
