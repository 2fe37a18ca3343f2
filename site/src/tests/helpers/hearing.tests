// Reading what the page has sent to its speaker.
import test_tabs { BrowserTab, wait }
import ../../sound/speaker { Speaker, Touch }

// The lengths that have been sounded in one way so far.
pub fn heard(touch: Touch) -> List<Int> {
  Speaker.sound.calls
    .filter(call => call.args.touch == touch)
    .map(call => Int(call.args.note.length()))
}

// Waits, and returns each stroke that was bowed just before or meanwhile, as "3.75: 16 3". Of those
// that come in one instant, only the last is heard.
pub fn bowed_during(time: Duration, deed: fn()) -> List<Text> {
  var seen = Speaker.bow.calls.size, strokes = List<Text>()
  deed()
  for quarter in 0..=time.ms() / 250 {
    if quarter > 0 { wait(250ms) }
    if Speaker.bow.calls[seen..].last() is some(call) {
      notes = call.args.notes.map(note => " {note.length()}").join("")
      strokes.push("{(F64(quarter) / 4.0).to_fixed(2)}:{notes}")
    }

    seen = Speaker.bow.calls.size
  }

  strokes
}

pub fn play(tab: BrowserTab, time: Duration) -> List<Text> {
  bowed_during(time, () => tab.click("Play the song"))
}
