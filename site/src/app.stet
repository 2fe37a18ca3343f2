import widgets/toasts { ToastList }
import widgets/tooltips { Tooltips }
import ./panels/masthead { Masthead }
import ./panels/programme { Programme }
import ./panels/song_sheet { SongSheet }
import ./panels/steadying { Scrolling, Steadier }
import ./panels/string_list { StringList }
import ./panels/toolbar { Toolbar }
import ./panels/village_menu { VillageMenu }
import ./rules/concert { concert_in }
import ./rules/postcard { leads_to, spells }
import ./rules/presets { preset }
import ./rules/showing { Showing }
import ./rules/song { Edit, Song, is_whole }
import ./rules/strings { is_real_note }
import ./rules/tools { Tool }
import ./rules/village { Cell, Hill, Village }
import ./scene/slips
import ./scene/stage { Stage }
import ./scene/surface
import ./sound/speaker { Speaker }
import ./sound/synth { Synth }
import ./sound/voices
import ./state/aside
import ./state/commands { press_key }
import ./state/evening
import ./state/hand
import ./state/keeping
import ./state/sharing
import ./state/storage_warning  // Nothing calls it, but this starts its task.
import ./state/town
import ./state/writing

with Speaker = Synth {}, Steadier = Scrolling {}

// Every note that's sent to the speaker is a note that the village has at that moment.
claim before Speaker.sound(note, _, _) { is_real_note(town.showing.village, note) }

claim before Speaker.bow(notes, _, _) {
  every note in notes { is_real_note(town.showing.village, note) }
}

claim before Speaker.pluck(notes) {
  every note in notes { is_real_note(town.showing.village, note) }
}

// Each is still there when the synthesizer gives it a voice, which happens only in these places.
claim before synth.start_note(_, note, _, _) { is_real_note(town.showing.village, note) }

claim before synth.draw_bows(_, notes, _, _) {
  every note in notes { is_real_note(town.showing.village, note) }
}

claim before synth.start_plucks(_, notes) {
  every note in notes { is_real_note(town.showing.village, note) }
}

claim never uses voices.pluck except [synth.start_note, synth.start_plucks]
claim never uses voices.hum except [synth.start_note]
claim never uses voices.bow except [synth.draw_bows]

// What's bowed is the whole of the song's bar that's due, or after the song, the whole of one of
// the chords that the villagers have chosen. Otherwise it's nothing.
claim before Speaker.bow(notes, _, _) {
  notes.is_empty()
    or if evening.time is :song(place) {
      town.showing.village.song.bars.get(place) is some(bar) and is_whole(bar, notes)
    } else {
      any chord in concert_in(town.showing.village) { notes == chord.notes() }
    }
}

// A bar that's picked is plucked whole, as the song has it at that moment, or not at all.
claim before Speaker.pluck(notes) {
  any bar in town.showing.village.song.bars { is_whole(bar, notes) }
}

// What's kept is the player's own village, even while a shared one is showing.
claim before keeping.store(text) { spells(text, town.showing.mine) }

// It's marked in storage only while the player is trying its song.
claim before keeping.store_tried(text) {
  text.is_empty() or (town.showing.is_trying_song and spells(text, town.showing.mine))
}

claim never uses Storage.set except [keeping.store, keeping.store_tried, aside.put, aside.retry]

// A village becomes the player's own only if it was kept, they built it, they chose it in the
// menu, or it's theirs with a song that they took home.
claim never uses Showing.own except [keeping.load, Showing.replaced_by]
claim never uses Showing.replaced_by except [town.change_to]
claim never uses town.change_to except [town.build, town.start_from, town.go_home]

claim before town.build(next) {
  next != town.showing.village and is_one_step(town.showing.village, next)
}

// A tool has been used once, or the song has had one edit.
spec fn is_one_step(before: Village, after: Village) -> Bool {
  is_tool_work = any tool: Tool {
    any cell: Cell { after == tool.applied_to(before, cell) }
  }

  is_song_work = any song_edit: Edit { after.song == before.song.edited(song_edit) }
  is_tool_work or (is_song_work and after.hill == before.hill and after.plots == before.plots)
}

claim before town.start_from(next) {
  aside.villages.has(next) or any hill: Hill { next == Village(hill) or next == preset(hill) }
}

// A song that's taken home arrives as it was sent, and no building changes or comes with it.
claim before town.go_home(next) {
  town.showing.is_shared
    and next.song == town.showing.village.song
    and next.hill == town.showing.mine.hill
    and next.plots == town.showing.mine.plots
}

// Only the menu, a press on the village or the song's panel does that. A hover, a timer or a link
// never does.
claim never uses town.start_from except [VillageMenu]
claim never uses town.build except [hand.use_tool, writing.make]
claim never uses hand.use_tool except [surface.lift, surface.press_key]
claim never uses writing.make except [SongSheet]
claim never uses town.go_home except [writing.take_song_home]
claim never uses writing.take_song_home except [SongSheet]

// The player's village is set aside before it's replaced, unless they're changing it in plain view,
// or it has no song of their own to lose and is only being given one that they took home.
claim before aside.put(village, _) { village == town.showing.mine }

claim before town.change_to(next, _) {
  aside.put called
    or next == town.showing.mine
    or (not town.showing.is_shared and any tool: Tool {
      any cell: Cell { next == tool.applied_to(town.showing.mine, cell) }
    })
    or (not town.showing.is_shared
      and any Song.edited(before, _) returned after {
        before == town.showing.mine.song and next == town.showing.mine.with_song(after)
      })
    or (Showing.with_song_taken_home returned _
      and (town.showing.mine.song.bars.is_empty() or town.showing.is_trying_song)
      and next.hill == town.showing.mine.hill
      and next.plots == town.showing.mine.plots)
}

// The player starts trying a song only by taking it home in place of another, or of none. They stop
// as soon as it changes, so a song that they wrote or edited is never one that they're trying.
claim before town.change_to(next, way) {
  if town.showing.replaced_by(next, way).is_trying_song {
    (town.showing.is_trying_song and next.song == town.showing.mine.song)
      or any Showing.with_song_taken_home(before) returned home {
        home == next and next.song != before.mine.song
      }
  }
}

// A copied link holds the village that's showing.
claim before sharing.copy_to_clipboard(link) { leads_to(link, town.showing.village) }

view Page() {
  <main
    class="dark"
    class.twilight={evening.time is :dusk | :night}
    class.starry={evening.time.is_dark()}
    style.padding-bottom="{steadying.room_below}px"
    on.keydown={press_key(event)}
    on.pointerdown={slips.hear_press(event)}
    on.pointerup={slips.hear_press(event)}
  >
    <Masthead/>
    <Stage/>
    <Toolbar/>
    <div class="panels">
      <SongSheet/>
      <Programme/>
      <StringList/>
    </div>
    <Tooltips/>
    <ToastList/>
  </main>
}
