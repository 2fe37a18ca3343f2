// The picture is a stack of layers, so that a moving string doesn't repaint the whole hill.
import ../rules/strings { Span }
import ../state/hand
import ../state/ringing
import ../state/town
import ./harp { Fate, Note, Vibration }
import ./houses { House }
import ./land { Land }
import ./layout { height, width }
import ./plan { Plan }
import ./surface { Surface }

pub view Stage() {
  <div class="stage">
    <div class="layers">
      <svg class="built" viewBox="0 0 {width} {height}" aria-hidden="true">
        <Land village={town.village}/>
        for column, plot in town.village.plots key column {
          if plot.has_house() {
            <g class.changing={is_changing(column)}><House column={column} plot={plot}/></g>
          }
        }
      </svg>
      <Surface>
        if hand.aim is some(cell) { <Plan cell={cell}/> }
        for note in town.notes key (note.row, note.left, note.right) {
          <Note note={note} fate={fate_of(note)}/>
        }
        for note, ring in ringing.rings key ring.id {
          if town.notes.has(note) { <Vibration note={note} ring={ring}/> }
        }
      </Surface>
    </div>
  </div>
}

fn is_changing(column: Int) -> Bool {
  hand.proposal is some(after) and after.plots[column] != town.village.plots[column]
}

fn fate_of(note: Span) -> Fate {
  if hand.change is some(change) and change.lost.has(note) { :doomed } else { :kept }
}
