import widgets/toasts { ToastList }
import widgets/tooltips { Tooltips }
import ./panels/masthead { Masthead }
import ./panels/programme { Programme }
import ./panels/string_list { StringList }
import ./panels/toolbar { Toolbar }
import ./scene/stage { Stage }
import ./sound/speaker { Speaker }
import ./sound/synth { Synth }
import ./state/commands { press_key }
import ./state/evening

with Speaker = Synth {}

view Page() {
  <main
    class="dark"
    class.twilight={evening.time is :dusk | :night}
    class.starry={evening.time is :concert(_)}
    on.keydown={press_key(event)}
  >
    <Masthead/>
    <Stage/>
    <Toolbar/>
    <div class="panels">
      <Programme/>
      <StringList/>
    </div>
    <Tooltips/>
    <ToastList/>
  </main>
}
