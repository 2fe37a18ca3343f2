// The villages that the player built and then replaced, so that they can go back to one.
import ./postcard
import ./presets { preset }
import ./village { Village }

pub const max_earlier = 8

// The menu can always make a bare hill or a ready-built village again.
pub fn is_handmade(village: Village) -> Bool {
  village != Village(village.hill) and village != preset(village.hill)
}

// The latest is first.
pub type Earlier { pub readonly villages: List<Village> }
  claim @villages.size <= max_earlier
  claim every village in @villages { is_handmade(village) }
  claim every later in 0..@villages.size {
    every sooner in 0..later { @villages[sooner] != @villages[later] }
  }

// `picked` is the village that the player has chosen in this one's place, if they used the menu.
pub fn Earlier.set_aside(edit self, village: Village, picked: Village?) {
  spec before = old @villages
  claim if is_handmade(village) { @villages.first() == village } else { @villages == before }

  // The rest keep their order, and nothing else joins them.
  claim if is_handmade(village) {
    @villages[1..] == before
      or any gone in 0..before.size { @villages[1..] == before[..gone] + before[gone + 1..] }
  }

  // Only a ninth village pushes one out. That's the oldest, apart from the one being picked.
  claim every place, other in before {
    @villages.has(other)
      or (before.size == max_earlier
        and not before.has(village)
        and other != picked
        and every older in before[place + 1..] { older == picked })
  }

  if not is_handmade(village) { return }
  if @villages.find(village) is some(place) {
    @villages.remove(place)
  } else if @villages.size == max_earlier {
    @villages.remove(if @villages.last() == picked { max_earlier - 2 } else { max_earlier - 1 })
  }

  @villages.insert(0, village)
}

// Each village has a line of its own, so that damage to one can't spoil the others.
pub fn Earlier.write(self) -> Text { @villages.map(postcard.write).join("\n") }

pub fn Earlier.parse(text: Str) -> Earlier {
  var earlier = Earlier { villages: [] }
  for line in reverse text.lines() {
    if postcard.parse(line) is some(village) { earlier.set_aside(village, none) }
  }

  earlier
}
