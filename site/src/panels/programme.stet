// The chords that the villagers have chosen for this evening.
import ../rules/chords { Chord }
import ../rules/harmony { note_name, ratio }
import ../scene/harp { hue }
import ../state/evening
import ../state/ringing

pub view Programme() {
  <section>
    <h2>"This evening’s chords"</h2>
    if evening.chords.is_empty() {
      <p class="muted">"There’s nothing to play yet."</p>
    } else {
      <p class="muted">"The simplest ratio comes first. Pick one to hear it."</p>
    }
    <ol>
      for i, chord in evening.chords key i { <li><ChordButton chord={chord}/></li> }
    </ol>
  </section>
}

view ChordButton(chord: Chord) {
  <button
    class="plain chord"
    aria-current={evening.chord == chord}
    on.click={ringing.strum(chord.notes())}
  >
    <strong>
      if chord.lengths().size == 1 { "Solo" } else { {ratio(chord.lengths())} }
    </strong>
    <span class="names">
      for length in chord.lengths() {
        <span class="tinted" style.--hue="{hue(length)}">" {note_name(length)}"</span>
      }
    </span>
    if chord.name() is some(name) { <small>" {name}"</small> }
  </button>
}
