// The strings, drawn one note at a time.
import ../rules/harmony { note_name }
import ../rules/strings { Span }
import ./layout { middle_x, plot_x, string_y }

// What would become of a note if the tool were used.
pub type Fate = kept | planned | doomed

pub view Note(note: Span, fate: Fate) {
  live y = string_y(note.row)

  <g class="note {fate.name}">
    <path class="wire" d="M{plot_x(note.left)} {@y}H{plot_x(note.right)}"/>
    <text class="name" x={middle_x(note)} y={@y - 6}>{label(note)}</text>
  </g>
}

// The shortest string has room only for its length.
fn label(note: Span) -> Text {
  if note.length() == 1 { "1" } else { "{note.length()} · {note_name(note.length())}" }
}
