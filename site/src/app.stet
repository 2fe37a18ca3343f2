import widgets/tooltips { Tooltips }
import ./panels/masthead { Masthead }
import ./panels/programme { Programme }
import ./panels/string_list { StringList }
import ./panels/toolbar { Toolbar }
import ./scene/stage { Stage }
import ./sound/speaker { Speaker }
import ./sound/synth { Synth }

with Speaker = Synth {}

view Page() {
  <main class="dark">
    <Masthead/>
    <Stage/>
    <Toolbar/>
    <div class="panels">
      <Programme/>
      <StringList/>
    </div>
    <Tooltips/>
  </main>
}
