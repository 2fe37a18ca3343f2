// The picture is a stack of layers, so that a moving string doesn't repaint the whole hill.
import ../rules/strings { Span }
import ../state/evening
import ../state/hand
import ../state/ringing
import ../state/town
import ../state/weather
import ./air { Smoke, Streaks }
import ./harp { Fate, Note, Vibration }
import ./houses { House }
import ./land { Land }
import ./layout { height, width }
import ./plan { Plan }
import ./residents { Neighbors, Players }
import ./scroller { Scroller }
import ./sky { Sky }
import ./surface { Surface }

// With more notes than this, animating every one that answers would make the page stutter.
const crowd = 40

pub view Stage() {
  <div class="stage" class.crowded={town.notes.size > crowd}>
    <Sky time={evening.time}/>
    <Scroller>
      <div class="layers">
        <svg viewBox="0 0 {width} {height}" aria-hidden="true">
          <Land village={town.village}/>
          <Houses/>
        </svg>
        <Surface>
          <Smoke village={town.village}/>
          if weather.gust is some(gust) { <Streaks key={gust.id} gust={gust}/> }
          if hand.aim is some(cell) { <Plan cell={cell}/> }
          <Neighbors/>
          if evening.time is not :day(_) { <Players/> }
          <Notes/>
        </Surface>
      </div>
    </Scroller>
  </div>
}

view Houses() {
  for column, plot in town.village.plots key column {
    if plot.has_house() {
      <g class.changing={is_changing(column)}><House column={column} plot={plot}/></g>
    }
  }
}

view Notes() {
  for note in town.notes key (note.row, note.left, note.right) {
    if evening.bowed.has(note) {
      <Vibration note={note} is_bowed={true}/>
    } else if ringing.rings.get(note) is some(ring) {
      <Vibration key={ring.id} note={note} strength={ring.strength} answers={ring.answers}/>
    }
    <Note note={note} fate={fate_of(note)} is_bowed={evening.bowed.has(note)}/>
  }
}

fn is_changing(column: Int) -> Bool {
  hand.proposal is some(after) and after.plots[column] != town.village.plots[column]
}

fn fate_of(note: Span) -> Fate {
  if hand.change is some(change) and change.lost.has(note) { :doomed } else { :kept }
}
