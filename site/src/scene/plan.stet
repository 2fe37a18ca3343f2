// A ghost of what the tool would do where it's aimed.
import ../rules/village { Cell }
import ../state/hand
import ./harp { Note }
import ./houses { House }
import ./layout { floor_y, plot_width, plot_x, row_height, width }

pub view Plan(cell: Cell) {
  live top = floor_y(cell.row + 1)

  <g class="plan">
    <rect class="level" y={@top} width={width} height={row_height} rx="8"/>
    <rect
      id="aim"
      class="aim"
      x={plot_x(cell.column) - plot_width / 2}
      y={@top}
      width={plot_width}
      height={row_height}
      rx="6"
    />
    if hand.proposal is some(village) and village.plots[cell.column].has_house() {
      <g opacity="0.7"><House column={cell.column} plot={village.plots[cell.column]}/></g>
    }
    if hand.change is some(change) {
      for i, note in change.gained key i { <Note note={note} fate={:planned}/> }
    }
  </g>
}
