// The village's strings as strips, drawn to scale, whose parts can be plucked.
import ../rules/harmony { hertz, note_name }
import ../rules/strings { Span, parts_of, strings_of }
import ../scene/harp { hue }
import ../state/evening
import ../state/ringing
import ../state/town

pub view StringList() {
  live strings = strings_of(town.village).sorted_by(string => -string.length())
  live longest = @strings.first()?.length() else 1

  <section>
    <h2>
      {@strings.size.with_noun("string", "strings")} ", "
      {town.notes.size.with_noun("note", "notes")}
    </h2>
    if @strings.is_empty() {
      <p class="muted">"Raise two roofs to the same height, with nothing between them."</p>
    } else {
      <p class="muted">"Pluck one, and watch its simple relations answer."</p>
    }
    <ul>
      for string in @strings key string.left {
        <li class="string">
          <span class="whole">"{string.length()} ="</span>
          <div class="parts" style.width="{100.0 * F64(string.length()) / F64(@longest)}%">
            for note in parts_of(town.village, string) key note.left { <Key note={note}/> }
          </div>
        </li>
      }
    </ul>
  </section>
}

view Key(note: Span) {
  live length = note.length()
  live ring = ringing.rings.get(note)
  live is_bowed = evening.bowed.has(note)

  <button
    class="plain"
    class.ringing={@is_bowed or @ring is not none}
    class.sympathy={not @is_bowed and @ring?.answers is not none}
    style.flex-grow="{@length}"
    style.color="oklch(0.8 0.12 {hue(@length)})"
    aria-label="Pluck {note_name(@length)}, length {@length}"
    data-tip="{note_name(@length)}, {hertz(@length).round()} Hz"
    on.click={ringing.strum([note])}
  >
    <span>"{@length}" <small>" {note_name(@length)}"</small></span>
  </button>
}
