// The picture is a stack of layers, so that a moving string doesn't repaint the whole hill.
import ../state/town
import ./harp { Note }
import ./houses { House }
import ./land { Land }
import ./layout { height, width }

pub view Stage() {
  <div class="stage">
    <div class="layers">
      <svg viewBox="0 0 {width} {height}" aria-hidden="true">
        <Land village={town.village}/>
        for column, plot in town.village.plots key column {
          if plot.has_house() { <House column={column} plot={plot}/> }
        }
      </svg>
      <svg id="village" viewBox="0 0 {width} {height}" role="img" aria-label="The village">
        for note in town.notes key (note.row, note.left, note.right) { <Note note={note}/> }
      </svg>
    </div>
  </div>
}
