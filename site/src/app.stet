import ./scene/stage { Stage }

view Page() {
  <main>
    <header class="masthead">
      <h1>"The Village Wind Harp"</h1>
    </header>
    <Stage/>
  </main>
}
