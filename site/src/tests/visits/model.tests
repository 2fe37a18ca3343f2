// The steps of a visit, and a slow model of what the page should show and keep after each. It's a
// plain list of the villages that have been shown. It stands apart from the page's state on
// purpose, so that one slip can't change both.
import ../../rules/presets { preset }
import ../../rules/sketch { crowded, four_bars }
import ../../rules/song { Bar, Song }
import ../../rules/tools { Tool }
import ../../rules/village { Cell, Hill, Village }
import ../helpers/menu { pick_earlier }

pub type Cells = List<Cell> where it.size <= 8

// What a link or another tab brings. It's often a village that the page also knows some other way.
pub type Source =
  | menu(Hill)
  | with_song(Hill)
  | built(hill: Hill, roofs: Cells, chimneys: Cells)
  | in_history(u8)
  | kept

pub type Step =
  | open_link(Source)
  | open_broken_link
  | copy_link
  | start_from(Hill)
  | start_bare(Hill)
  | pick_earlier(u8)
  | use(Tool)
  | add_bar
  | delete_first_bar
  | take_song_home
  | undo
  | redo
  | listen
  | reload
  | other_tab(Source)

// Going back and forth at the end lands on the latest villages from both sides.
pub const back_and_forth: List<Step> = [:undo, :undo, :undo, :redo, :redo, :redo]

// This is where the first press of an arrow key aims.
pub const first_aim = Cell { column: 15, row: 7 }

// A village from a link remembers the one that was the player's own when that link was opened.
// `is_trying` says that the player's song is just the last that they took home, unedited.
pub data Seen { village: Village, opened_over: Village? = none, is_trying: Bool = false }
pub data Model { kept: Village, trail: List<Seen>, at: Int = 0, earlier: List<Village> = [] }

pub fn Model.new(kept: Village) -> Model { Model { kept, trail: [Seen { village: kept }] } }

pub fn Model.shown(self) -> Village { @trail[@at].village }

pub fn Model.is_shared(self) -> Bool { @trail[@at].opened_over is not none }

fn Model.is_trying(self) -> Bool { @trail[@at].is_trying }

pub fn Model.find(self, source: Source) -> Village {
  match source {
    :menu(hill) => preset(hill)
    :with_song(hill) => preset(hill).with_song(Song { bars: four_bars.bars[Int(hill)..] })
    :built(hill, roofs, chimneys) => crowded(hill, roofs, chimneys)
    :in_history(place) => @trail[Int(place) % @trail.size].village
    :kept => @kept
  }
}

fn Model.show(edit self, village: Village) {
  if village == @shown() { return }
  is_trying = @is_trying()
  @at += 1
  @trail.truncate(@at)
  @trail.push(Seen { village, opened_over: @kept, is_trying })
}

fn Model.make_mine(edit self, village: Village, keeps_song: Bool) {
  @show(village)
  @trail[@at].opened_over = none
  if not keeps_song { @trail[@at].is_trying = false }
}

pub fn is_from_menu(village: Village) -> Bool {
  village == preset(village.hill) or village == Village(village.hill)
}

fn Model.set_aside(edit self, picked: Village?) {
  if is_from_menu(@kept) { return }
  var list = [@kept] + @earlier.filter(village => village != @kept)
  if list.size > 8 and list.find_last_where(village => village != picked) is some(oldest) {
    list.remove(oldest)
  }

  @earlier = list
}

fn Model.choose(edit self, village: Village) {
  if village != @kept { @set_aside(copy village) }
  @make_mine(village, village == @kept)
}

fn Model.build(edit self, built: Village) {
  if built == @shown() { return }
  if @is_shared() and built != @kept { @set_aside(none) }
  @make_mine(built, not @is_shared() and built.song == @kept.song)
}

pub fn Model.shows_shared_song(self) -> Bool { @is_shared() and not @shown().song.bars.is_empty() }

fn Model.take_song_home(edit self) {
  if not @shows_shared_song() { return }
  song = copy @shown().song
  is_own_song = @kept.song != Song {} and not @is_trying()
  if is_own_song and @kept.song != song { @set_aside(none) }
  is_trying = not (is_own_song and @kept.song == song)
  @at += 1
  @trail.truncate(@at)
  @trail.push(Seen { village: @kept.with_song(song), is_trying })
}

pub fn with_rest(village: Village) -> Village {
  bars = village.song.bars
  if bars.size == 32 {
    village
  } else {
    village.with_song(Song { bars: bars + [Bar { beats: 4 }] })
  }
}

pub fn without_first_bar(village: Village) -> Village {
  bars = village.song.bars
  if bars.is_empty() { village } else { village.with_song(Song { bars: bars[1..] }) }
}

fn Model.start_over(edit self, kept: Village) { self = Model { ..Model(kept), earlier: @earlier } }

// Another tab has kept this village. A shared one stays in view, one step after it.
fn Model.hear_of(edit self, kept: Village) {
  seen = @trail[@at]
  @start_over(kept)
  if seen.opened_over is not none {
    @trail.push(Seen { village: seen.village, opened_over: kept })
    @at = 1
  }
}

pub fn Model.follow(edit self, step: Step) {
  match step {
    :open_link(source) => @show(@find(source))
    :start_from(hill) => @choose(preset(hill))
    :start_bare(hill) => @choose(Village(hill))
    :pick_earlier(place) => if not @earlier.is_empty() {
      @choose(copy @earlier[Int(place) % @earlier.size])
    }
    :use(tool) => @build(tool.applied_to(@shown(), first_aim))
    :add_bar => @build(with_rest(@shown()))
    :delete_first_bar => @build(without_first_bar(@shown()))
    :take_song_home => @take_song_home()
    :undo => @at = max(@at - 1, 0)
    :redo => @at = min(@at + 1, @trail.size - 1)
    :listen | :open_broken_link | :copy_link => {}
    :reload => {
      is_trying = @is_trying()
      @start_over(copy @kept)
      @trail[0].is_trying = is_trying
    }
    :other_tab(source) => if @find(source) != @kept { @hear_of(@find(source)) }
  }

  @kept = @trail[@at].opened_over else @shown()
}
