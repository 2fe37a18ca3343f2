// The player's song, and the ways to add to it.
import icons { Icon }
import widgets/list_keys
import ../rules/chords { Chord }
import ../rules/naming { chord_name }
import ../rules/offers { named_chords }
import ../rules/song { Bar }
import ../rules/strings { Length }
import ../scene/harp { hue }
import ../state/evening
import ../state/town
import ../state/writing
import ./bar_editor { BarEditor }
import ./steadying { Steadier }

pub view SongSheet() {
  live offers = named_chords(town.notes)

  <section class="song" aria-labelledby="your-song" tabindex="-1">
    // The button stands apart, so that no other takes its place halfway through a double click.
    <header>
      <h2 id="your-song">"Your song"</h2>
      if town.can_take_song_home {
        <button on.click={writing.take_song_home()}>
          <Icon name={icons.house}/>
          "Take this song home"
        </button>
      }
    </header>
    if town.song.bars.is_empty() {
      <p class="muted">"Add a bar or a chord, and the residents will bow it after dusk."</p>
    } else {
      <p class="muted">"Pick a bar to hear it or change it."</p>
    }
    <div class="actions">
      <button class="primary" disabled={not evening.can_play_song} on.click={evening.play_song()}>
        <Icon name={icons.play}/>
        "Play the song"
      </button>
      <button on.click={writing.make(:append(Bar {}))}><Icon name={icons.plus}/>"Add a bar"</button>
      for chord in @offers key chord.name() { <Offer chord={chord}/> }
    </div>
    <div class="bars" style.padding-top="{steadying.room_above}px">
      for place, bar in town.song.bars key place { <BarButton place={place} bar={bar}/> }
      if writing.picked is some(place) and town.song.bars.get(place) is some(bar) {
        <div class="editing" style.--place="{place}"><BarEditor place={place} bar={bar}/></div>
      }
    </div>
  </section>
}

view Offer(chord: Chord) {
  <button class="offer" on.click={writing.make(:append(Bar { lengths: chord.lengths() }))}>
    <Icon name={icons.plus}/>
    {chord.name() else ""}
    <small>" ({listed(chord.lengths())})"</small>
  </button>
}

view BarButton(place: Size, bar: Bar) {
  live needs = bar.needs(town.notes)

  <button
    id="bar-{place}"
    class="plain bar"
    class.lacking={not @needs.is_empty()}
    style.--place="{place}"
    aria-pressed={writing.picked == place}
    aria-current={evening.time == :song(place)}
    on.click={
      Steadier.hold("bar-{place}")
      writing.pick(place)
    }
    on.keydown={move_focus(place, event)}
  >
    <small class="place"><span class="sr-only">"Bar "</span> "{place + 1}"</small>
    <strong>
      if bar.lengths.is_empty() { " Rest" }
      for length in bar.lengths {
        <span class="tinted" style.--hue="{hue(length)}">" {length}"</span>
      }
    </strong>
    if chord_name(bar.lengths) is some(name) { <small class="chord-name">" {name}"</small> }
    <small>" {bar.beats.with_noun("beat", "beats")}"</small>
    if not @needs.is_empty() { <small class="needs">" Needs {listed(@needs)}"</small> }
  </button>
}

// Tab stops at every bar, so these keys are the short way through a long song.
fn move_focus(place: Size, event: KeyEvent) {
  if event.alt or event.ctrl or event.meta { return }
  move = list_keys.move_for(event.key, :row) else return
  next = list_keys.item_after(move, place, town.song.bars.size, :stop, _ => true) else return
  event.prevent_default()
  Window.focus("bar-{next}")
}

fn listed(lengths: [Length]) -> Text { lengths.map(length => "{length}").join(", ") }
