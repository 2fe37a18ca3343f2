// A village that's on the page, and whose it is. No other file can make or change one of these, so
// what Undo brings back is still marked as it was when it was shown.
import ./village { Village }

// A village is shared while it's just as it came from a link.
pub type Showing { pub readonly village: Village, pub readonly is_shared: Bool }

pub fn Showing.own(village: Village) -> Showing {
  claim not result.is_shared and result.village == village

  Showing { village, is_shared: false }
}

pub fn Showing.shared(village: Village) -> Showing {
  claim result.is_shared and result.village == village

  Showing { village, is_shared: true }
}
