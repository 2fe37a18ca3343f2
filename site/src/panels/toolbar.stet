// The tools, and a line that says what the chosen one is about to do.
import icons { Icon }
import ../rules/harmony { note_name, ratio }
import ../rules/tools { Tool, no_room }
import ../rules/wind { Wind }
import ../state/evening
import ../state/hand
import ../state/town
import ../state/weather

pub view Toolbar() {
  <div class="toolbar">
    <div class="tools" role="group" aria-label="Tools">
      for tool in Tool.all {
        <button aria-pressed={hand.tool == tool} on.click={hand.pick_up(tool)}>
          <ToolIcon tool={tool}/>
          {tool.label}
        </button>
      }
    </div>
    <div class="cluster">
      <button
        class="ghost icon"
        aria-label="Undo"
        data-tip="Undo"
        disabled={not town.history.can_undo()}
        on.click={town.step_back()}
      >
        <Icon name={icons.undo_2}/>
      </button>
      <button
        class="ghost icon"
        aria-label="Redo"
        data-tip="Redo"
        disabled={not town.history.can_redo()}
        on.click={town.step_forward()}
      >
        <Icon name={icons.redo_2}/>
      </button>
    </div>
    <WindChoice/>
    <button class="primary" on.click={evening.begin_or_end()}>
      if evening.time.is_evening() {
        <Icon name={icons.sunrise}/>
        "End the evening"
      } else {
        <Icon name={icons.moon_star}/>
        "Call the evening"
      }
    </button>
    <p class="caption" role="status">{caption()}</p>
  </div>
}

view WindChoice() {
  <div class="segmented" role="group" aria-label="Wind">
    for wind in Wind.all {
      <button aria-pressed={weather.wind == wind} on.click={weather.set_wind(wind)}>
        {wind.label}
      </button>
    }
  </div>
}

view ToolIcon(tool: Tool) {
  match tool {
    :house => <Icon name={icons.house}/>
    :chimney => <Icon name={icons.brick_wall}/>
    :remove => <Icon name={icons.pickaxe}/>
    :strum => <Icon name={icons.music}/>
  }
}

fn caption() -> Text {
  cell = hand.aim else return news() else hand.tool.hint
  "Plot {cell.column + 1}, height {cell.row}. {outcome()}"
}

fn outcome() -> Text {
  if hand.aimed_note is some(note) {
    return "Plucks {note_name(note.length())} ({note.length()})."
  }

  if hand.lacks_room { return no_room }
  hand.change?.describe() else hand.tool.hint
}

fn news() -> Text? {
  if evening.chord is some(chord) {
    names = chord.lengths().map(note_name).join(", ")
    if chord.lengths().size == 1 { return "The residents play {names}." }
    return "The residents play {names} ({ratio(chord.lengths())})."
  }

  if evening.time is :song(place) and evening.bar is some(bar) {
    names = bar.lengths.map(note_name).join(", ")
    deed = if evening.bowed.is_empty() { "rest" } else { "play {names}" }
    return "Bar {place + 1} of your song. The residents {deed}."
  }

  match evening.time {
    :day(_) => none
    _ if evening.chords.is_empty() => "There are no strings, so the residents stay home tonight."
    :night => "The residents climb down to bed."
    else => "The residents are climbing up with their bows."
  }
}
