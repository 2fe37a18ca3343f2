// The controls for the bar that's picked.
import icons { Icon }
import ../rules/harmony { note_name }
import ../rules/song { Bar, Edit, beat_choices }
import ../rules/strings { Length }
import ../scene/harp { hue }
import ../state/town
import ../state/writing
import ./steadying { Steadier }

pub view BarEditor(place: Size, bar: Bar) {
  // A length that the village has lost is still listed, so that it can be taken out.
  live lengths =
    Set.of(town.notes.map(note => note.length()) + bar.lengths).keys().sorted().reversed()

  <div class="editor" role="group" aria-labelledby="picked-bar" tabindex="-1">
    <h3 id="picked-bar">"Bar {place + 1}"</h3>
    <div class="lengths" role="group" aria-label="Lengths">
      for length in @lengths {
        <LengthToggle place={place} bar={bar} length={length}/>
      }
      if @lengths.is_empty() {
        <p class="muted">"Build a string, and its length will be here."</p>
      }
    </div>
    <div class="segmented" role="group" aria-label="Beats">
      for beats in beat_choices {
        <button
          aria-pressed={bar.beats == beats}
          on.click={writing.make(:alter(place, :last_for(beats)))}
        >
          {beats.with_noun("beat", "beats")}
        </button>
      }
    </div>
    // A button that was really disabled would drop the focus as its bar reached an end.
    <div class="moves">
      <button
        id="earlier"
        aria-disabled={place == 0}
        on.click={move("earlier", :move_earlier(place))}
      >
        <Icon name={icons.arrow_left}/>
        "Earlier"
      </button>
      <button
        id="later"
        aria-disabled={place == town.song.bars.size - 1}
        on.click={move("later", :move_later(place))}
      >
        "Later"
        <Icon name={icons.arrow_right}/>
      </button>
      <button on.click={writing.make(:delete(place))}><Icon name={icons.trash}/>"Delete"</button>
    </div>
  </div>
}

fn move(button_id: Str, song_edit: Edit) {
  Steadier.hold(button_id)
  writing.make(song_edit)
}

view LengthToggle(place: Size, bar: Bar, length: Length) {
  live is_in = bar.lengths.has(length)

  <button
    class="tinted"
    class.missing={bar.needs(town.notes).has(length)}
    style.--hue="{hue(length)}"
    aria-pressed={@is_in}
    on.click={writing.make(:alter(place, if @is_in { :take_out(length) } else { :put_in(length) }))}
  >
    "{length}"
    <small>" {note_name(length)}"</small>
  </button>
}
