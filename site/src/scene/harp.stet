// The strings, drawn one note at a time.
import ../rules/harmony { note_name, ratio }
import ../rules/strings { Length, Span }
import ./layout { middle_x, plot_x, string_y }

// What would become of a note if the tool were used.
pub type Fate = kept | planned | doomed

// A bowed string glows for seconds on end, so its swing is kept small and its label stands clear.
const bowed_swing = 14.0

pub view Note(note: Span, fate: Fate, is_bowed: Bool = false) {
  live y = string_y(note.row)

  <g class="note {fate.name}">
    <path class="wire" d="M{plot_x(note.left)} {@y}H{plot_x(note.right)}"/>
    <text class="name" x={middle_x(note)} y={@y - if is_bowed { 12 } else { 6 }}>
      {label(note)}
    </text>
  </g>
}

// The blur of a note that's sounding. One that rings in sympathy shows the ratio that made it ring.
pub view Vibration(
  note: Span,
  strength: F64 = 1.0,
  answers: Length? = none,
  is_bowed: Bool = false,
) {
  live half = plot_x(note.right) - middle_x(note)
  live swing = if is_bowed {
    bowed_swing
  } else {
    (7.0 + strength * (12.0 + F64(note.length()) * 0.6)).round()
  }

  live arc = "M{-@half} 0Q0 {@swing} {@half} 0"

  <g
    class="vibration"
    class.sympathy={answers is not none}
    class.bowed={is_bowed}
    style.color="oklch(var(--glow) 0.16 {hue(note.length())})"
    transform="translate({middle_x(note)} {string_y(note.row)})"
  >
    <g class="fading">
      <path class="blur" d="{@arc}Q0 {-@swing} {-@half} 0"/>
      <path class="swinging" d={@arc}/>
    </g>
    if answers is some(other) {
      <text class="ratio" y="14">{ratio([note.length(), other])}</text>
    }
  </g>
}

// The color wheel turns once in an octave, so notes that share a letter share a color.
pub fn hue(length: Length) -> F64 {
  (F64(length).log2() * 360.0 + 220.0).floor_mod(360.0).round()
}

// The shortest string has room only for its length.
fn label(note: Span) -> Text {
  if note.length() == 1 { "1" } else { "{note.length()} · {note_name(note.length())}" }
}
