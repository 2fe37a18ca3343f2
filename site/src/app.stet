import widgets/toasts { ToastList }
import widgets/tooltips { Tooltips }
import ./panels/masthead { Masthead }
import ./panels/programme { Programme }
import ./panels/string_list { StringList }
import ./panels/toolbar { Toolbar }
import ./rules/strings { is_real_note }
import ./scene/stage { Stage }
import ./sound/speaker { Speaker }
import ./sound/synth { Synth }
import ./state/commands { press_key }
import ./state/evening
import ./state/town

with Speaker = Synth {}

// Every note that starts to sound is a note that the village has at that moment.
claim before Speaker.sound(note, _, _) { is_real_note(town.showing.village, note) }

claim before Speaker.bow(notes, _) {
  every note in notes { is_real_note(town.showing.village, note) }
}

view Page() {
  <main
    class="dark"
    class.twilight={evening.time is :dusk | :night}
    class.starry={evening.time is :concert(_)}
    on.keydown={press_key(event)}
  >
    <Masthead/>
    <Stage/>
    <Toolbar/>
    <div class="panels">
      <Programme/>
      <StringList/>
    </div>
    <Tooltips/>
    <ToastList/>
  </main>
}
