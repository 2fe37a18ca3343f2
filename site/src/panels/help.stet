import widgets/dialog { Dialog }
import widgets/shortcuts
import ../state/commands { commands }

pub view Help(on.close) {
  <Dialog class="help" aria-label="How the village plays" on.close={on.close()}>
    <h2 tabindex="-1" autofocus>"How the village plays"</h2>
    <Lesson title="Strings">
      "Two roofs in the same row get a string if no house or hillside stands between them. "
      "Twice the length sounds an octave lower."
    </Lesson>
    <Lesson title="Chimneys">
      "A chimney divides every string that it touches. Cut a 12 into 8 and 4, and you have an octave."
    </Lesson>
    <Lesson title="Sympathy">
      "A note wakes the others whose lengths are in a simple ratio to it, with no number above 6."
    </Lesson>
    <Lesson title="Evening">
      "The wind drops. The residents find the simplest three-note chord over each bass, and bow up to six of them. "
      "On a bare hill, lengths of 6, 5 and 4 make a minor chord, and 15, 12 and 10 a major one."
    </Lesson>
    <Lesson title="Your song">
      "Write up to 32 bars, and the residents bow them before their own chords. "
      "A bar is silent while the village lacks any of its lengths. The song is kept and shared with its village."
    </Lesson>
    <Lesson title="A shared song">
      "Take it home to hear it on your own strings. "
      "If your village has a different song of your own, you’ll find that one under Earlier villages. "
      "But the last song that you took home is just replaced, unless you’ve edited it or it was already yours. "
      "Its link still has it, and so does Undo."
    </Lesson>
    <Lesson title="Keys">
      "Tab to the village, aim with the arrows, and press Enter. "
      "In the song, Left, Right, Home and End go from bar to bar, and the picked bar’s controls come after the last."
    </Lesson>
    <shortcuts.Sheet commands={commands}/>
    <button class="primary" on.click={on.close()}>"Back to the village"</button>
  </Dialog>
}

view Lesson(title: Str, children: view()) {
  <p><strong>"{title}. "</strong> children()</p>
}
