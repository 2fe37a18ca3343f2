// A village that's on the page, and whose it is. No other file can make or change one of these, so
// what Undo brings back is still marked as it was when it was shown.
import ./village { Village }

// A village is shared while it's just as it came from a link. `mine` is the player's own village,
// which is the one to keep while this shows. The player is trying its song if that's just the last
// one that they took home, unedited.
pub type Showing {
  pub readonly village: Village,
  pub readonly is_shared: Bool,
  pub readonly mine: Village,
  pub readonly is_trying_song: Bool,
}
  claim @is_shared or @mine == @village

pub fn Showing.own(village: Village, is_trying_song: Bool) -> Showing {
  claim not result.is_shared and result.village == village
  claim result.is_trying_song == is_trying_song

  Showing { village, is_shared: false, mine: village, is_trying_song }
}

pub fn Showing.shared(village: Village, over: Showing) -> Showing {
  claim result.is_shared and result.village == village and result.mine == over.mine
  claim result.is_trying_song == over.is_trying_song

  Showing { village, is_shared: true, mine: over.mine, is_trying_song: over.is_trying_song }
}

// The ways in which the player gives themselves another village. Editing the song is building too.
pub type Way = building | menu | taking_home

// What shows once `next` has become the player's own village.
pub fn Showing.replaced_by(self, next: Village, way: Way) -> Showing {
  claim not result.is_shared and result.village == next

  Showing.own(next, @is_trying_after(next, way))
}

// The player starts trying a song by taking it home, unless they had it already. They stop when
// it's edited, or when it comes with a village from a link or the menu.
fn Showing.is_trying_after(self, next: Village, way: Way) -> Bool {
  match way {
    :taking_home => @is_trying_song or next.song != @mine.song
    :building => @is_trying_song and not @is_shared and next.song == @mine.song
    :menu => @is_trying_song and next == @mine
  }
}

pub fn Showing.has_own_song(self) -> Bool { not @is_trying_song and not @mine.song.bars.is_empty() }

// The player's own village with the song of the shared one, if a shared song is showing.
pub fn Showing.with_song_taken_home(self) -> Village? {
  claim (result is not none) == (@is_shared and not @village.song.bars.is_empty())

  // The song arrives bar for bar, and no building changes or comes with it.
  claim if result is some(home) {
    home.song == @village.song and home.hill == @mine.hill and home.plots == @mine.plots
  }

  if @is_shared and not @village.song.bars.is_empty() {
    @mine.with_song(@village.song)
  } else {
    none
  }
}
