import widgets/tooltips { Tooltips }
import ./panels/toolbar { Toolbar }
import ./scene/stage { Stage }

view Page() {
  <main class="dark">
    <header class="masthead">
      <h1>"The Village Wind Harp"</h1>
    </header>
    <Stage/>
    <Toolbar/>
    <Tooltips/>
  </main>
}
