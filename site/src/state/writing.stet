// Writing the song, and the bar that's being worked on.
import ../rules/song { Edit }
import ./keeping
import ./notices
import ./ringing
import ./town

// Undo or another tab may take this bar away, and then none shows as picked.
pub var picked: Size? = none

pub fn pick(place: Size) {
  @picked = place
  if town.song.bars.get(place) is some(bar) { ringing.pluck_bar(bar) }
}

pub fn make(song_edit: Edit) {
  keeping.catch_up()
  ringing.wake_sound()
  if town.song.refusal(song_edit) is some(reason) {
    notices.show(reason)
    return
  }

  next = town.village.with_song(town.song.edited(song_edit))
  if next != town.village { town.build(next) }

  last = max(town.song.bars.size - 1, 0)
  match song_edit {
    :append(_) => pick(last)
    :alter(place, :put_in(_) | :take_out(_)) => pick(place)
    :alter(_, :last_for(_)) => {}
    :move_earlier(place) => @picked = max(place - 1, 0)
    :move_later(place) => @picked = min(place + 1, last)
    :delete(place) => @picked = min(place, last)
  }
}

pub fn take_song_home() {
  keeping.catch_up()
  town.go_home(town.showing.with_song_taken_home() else return)

  shortfall = match town.song.bars.count(bar => not bar.needs(town.notes).is_empty()) {
    0 => ""
    1 => " 1 bar needs more strings."
    lacking => " {lacking} bars need more strings."
  }

  notices.show("The song is in your village.{shortfall}", kind: :success)
}
