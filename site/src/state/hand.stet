// The player's tool, and where it's aimed.
import ../rules/strings { Span }
import ../rules/tools { Change, Tool, no_room }
import ../rules/village { Cell, Village, columns, rows }
import ./keeping
import ./notices
import ./ringing
import ./town

pub var tool = Tool.house
pub var aim: Cell? = none

// The village that the tool would leave, unless it would change nothing.
pub live proposal: Village? = proposed_village()
pub live change: Change? = @proposal.map(after => Change.between(town.village, after))
pub live lacks_room = @aim is some(cell) and @tool.lacks_room(town.village, cell)

pub live aimed_note: Span? = if @tool == :strum and @aim is some(cell) {
  note_in(cell)
} else {
  none
}

fn note_in(cell: Cell) -> Span? {
  town.notes.last_where(note => note.row == cell.row and note.left <= cell.column <= note.right)
}

fn proposed_village() -> Village? {
  after = @tool.applied_to(town.village, try @aim)
  if after == town.village { none } else { after }
}

pub fn pick_up(chosen: Tool) { @tool = chosen }
pub fn aim_at(cell: Cell?) { @aim = cell }

// The first press of an arrow key only shows the aim, in the middle of the sky.
pub fn move_aim(across: Int, up: Int) {
  @aim = if @aim is some(cell) {
    Cell {
      column: (cell.column + across).clamp(0, columns - 1),
      row: (cell.row + up).clamp(0, rows - 1),
    }
  } else {
    Cell { column: columns / 2, row: rows / 2 }
  }
}

pub fn use_tool() {
  keeping.catch_up()
  ringing.wake_sound()
  if @aimed_note is some(note) { ringing.strum([note]) }

  // The caption says this too, but only while there's an aim, and a finger's goes as it lifts.
  if @lacks_room { notices.show(no_room) }
  after = @proposal else return
  gained = Change.between(town.village, after).gained
  town.build(after)
  ringing.strum(gained)
}
