// The people of the village. Each is drawn with their feet at the origin.
import ../rules/strings { Span }
import ../state/evening
import ../state/town
import ./harp { hue }
import ./layout { floor_y, plot_x, scatter, string_y }

// Every note of the song and the concert has its own player, who stands at its left end.
pub view Players() {
  live needed = Set.of(
    town.song.bars.flat_map(bar => bar.played_on(town.notes))
      + evening.chords.flat_map(chord => chord.notes())
  )

  for note in town.notes key (note.row, note.left, note.right) {
    if @needed.has(note) { <Player note={note}/> }
  }
}

view Player(note: Span) {
  live perch = string_y(note.row) + 14
  live climb = floor_y(town.village.plots[note.left].ground) - @perch

  <g
    class="player painted"
    class.bowing={evening.bowed.has(note)}
    class.prompt={evening.time is :song(_)}
    class.leaving={evening.time == :night}
    style.color="oklch(0.74 0.14 {hue(note.length())})"
    transform="translate({plot_x(note.left) + 15} {@perch})"
  >
    <path class="ladder" d="M-11 1h22M-4 1V{@climb}M4 1V{@climb}"/>
    <path class="ladder rungs" d="M0 1V{@climb}"/>
    <g class="climber" style.--climb="{@climb}px">
      <circle class="halo" cy="-16" r="24"/>
      <Figure/>
      <g class="bow">
        <path class="hair" d="M16-31V2"/>
        <path class="stick" d="M16-31q7 16 0 33"/>
      </g>
      <path class="arm" d="M2-17L17-13"/>
    </g>
  </g>
}

// Somebody from each cottage potters about outside, and lights a lantern for the concert.
pub view Neighbors() {
  for column, plot in town.village.plots key column {
    if not plot.has_house() or plot.is_tower() { continue }
    <g
      class="painted"
      style.color="oklch(0.62 0.15 {scatter(column, 5) * 40 - 110})"
      transform="translate({plot_x(column)} {floor_y(plot.ground) + 44 + scatter(column, 12)}) scale(0.8)"
    >
      <g class="stroller" style.animation-delay="{-scatter(column, 23)}s">
        <circle class="lantern-light" cx="11" cy="-10" r="13"/>
        <Figure/>
        <rect class="lantern" x="8.5" y="-13" width="5" height="7" rx="2"/>
      </g>
    </g>
  }
}

view Figure() {
  <path class="boots" d="M-4 0v-6h3V0ZM1 0v-6h3V0Z"/>
  <path class="coat" d="M-7-5Q-6-21 0-21Q6-21 7-5Z"/>
  <circle class="face" cy="-24" r="4.4"/>
  <path class="coat" d="M-7-25.5h14l-3-2q-4-7-8 0Z"/>
}
