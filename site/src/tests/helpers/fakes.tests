// What a test can put in place of the page's ports, so that it needs no Chromium.
import ../../panels/steadying { Steadier }
import ../../rules/strings { Span }
import ../../sound/speaker { Speaker, Stroke, Touch }

// The browser never holds this speaker back, so it's always ready and never starts again.
pub data Silence {}

pub Silence is Speaker {
  fn switch(self, _is_on: Bool) {}
  fn wait_for_sound(self) -> Speaker.wait_for_sound { :ready }
  fn next_start(self) -> Speaker.next_start { :canceled }
  fn sound(self, _note: Span, _touch: Touch, _strength: F64) {}
  fn pluck(self, _notes: [Span]) {}
  fn bow(self, _notes: [Span], _time: Duration, _stroke: Stroke) {}
  fn whoosh(self, _time: Duration, _strength: F64) {}
}

// With this, picking or moving a bar measures nothing.
pub data Unmeasured {}

pub Unmeasured is Steadier {
  fn hold(self, _id: Str) {}
}
