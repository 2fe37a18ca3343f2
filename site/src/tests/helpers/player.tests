// Helpers that use the page as a person would.
import test_tabs { BrowserTab, css, open_blank_tab, open_tab, wait }
import ../../panels/steadying { Steadier }
import ../../rules/strings { Span }
import ../../rules/village { Hill }
import ../../sound/speaker { Speaker, Stroke, Touch }

// With no wind, nothing sounds but what the test plays.
pub fn open_calm() -> BrowserTab {
  tab = open_tab("/")
  tab.click("Calm")
  tab
}

// Plots are 40 units apart in the picture, and rows are 36.
pub fn aim(tab: BrowserTab, column: Int, row: Int) {
  tab.point_at(css("#village"), F64(40 + 40 * column), F64(598 - 36 * row))
}

pub fn click_cell(tab: BrowserTab, column: Int, row: Int) {
  aim(tab, column, row)
  tab.pointer_down()
  tab.pointer_up()
}

pub fn choose(tab: BrowserTab, item: Str) {
  tab.click("Villages")
  tab.click(item)
}

pub fn copied_link(tab: BrowserTab) -> Text {
  choose(tab, "Copy a link to this village")
  "/#{(tab.copied() else "").cut('#').1 else panic("no link was copied")}"
}

// What the menu lists under its heading.
pub fn earlier_villages(tab: BrowserTab) -> List<Text> {
  tab.click("Villages")
  items = tab.texts(css("[role=menu] [role=group] [role=menuitem]"))
  expect tab.is_visible("Earlier villages") != items.is_empty()
  tab.press("escape")
  items
}

// The top one is at place 0.
pub fn pick_earlier(tab: BrowserTab, place: Int) {
  choose(tab, css("[role=menu] [role=group] [role=menuitem]:nth-of-type({place + 1})"))
}

// Starts on a bare hill, and raises a roof in row 9 of each of these columns.
pub fn build_on(tab: BrowserTab, hill: Hill, columns: [Int]) {
  choose(tab, "Start on a bare {hill.name}")
  for column in columns { click_cell(tab, column, 9) }
}

// The player has built a knoll with two houses, whose one note has a length of 6.
pub fn open_six() -> BrowserTab {
  tab = open_tab("/")
  build_on(tab, :knoll, [0, 6])
  tab
}

pub const six = "The knoll, 2 houses, 1 note"
pub const six_plots = "80000000000070000000000000000000000000000000000000000000000000"

// These are the plots of Bellwether Knoll, and a link to it with a song of four bars.
pub const bellwether = "00a0500030100010200020513000100000001200100010400060800010a000"
pub const song_link = "/#knoll.4fa61i0020008860-{bellwether}"

// The village of two houses is already stored as the player's own.
pub fn open_over_six(
  address: Str,
  width: Int = 1280,
  height: Int = 800,
  pointer: Pointer = :mouse,
) -> BrowserTab {
  tab = open_blank_tab()
  tab.store(:local, "village", "\"knoll-{six_plots}\"")
  if pointer == :finger { tab.add_touch_screen() }
  if (width, height) != (1280, 800) { tab.resize(width, height) }
  tab.visit(address)
  tab
}

// The text of the village that a reload would show.
pub fn kept(tab: BrowserTab) -> Text { (tab.stored(:local, "village") else "").replace("\"", "") }

// The same for each earlier village.
pub fn listed(tab: BrowserTab) -> List<Text> {
  (tab.stored(:local, "earlier") else "").lines().map(line => Text(line))
}

pub fn is_still_six(tab: BrowserTab) -> Bool {
  kept(tab) == "knoll-{six_plots}" and listed(tab).is_empty()
}

// In pixels, from the window's top left corner.
pub data Spot { x: F64, y: F64 }
pub type Pointer = mouse | finger

pub fn middle_of(tab: BrowserTab, target: Str) -> Spot {
  box = tab.bounding_box(target)
  Spot { x: box.x + box.width / 2.0, y: box.y + box.height / 2.0 }
}

// Presses whatever is at that spot.
pub fn press_at(tab: BrowserTab, spot: Spot, pointer: Pointer) {
  top = css(if tab.is_visible(css("dialog")) { "dialog" } else { "html" })
  box = tab.bounding_box(top)
  (x, y) = (spot.x - box.x, spot.y - box.y)
  if pointer == :finger {
    tab.finger_down(top, x, y)
    tab.finger_up()
  } else {
    tab.point_at(top, x, y)
    tab.pointer_down()
    tab.pointer_up()
  }
}

// Two cottages that stand three plots apart.
pub const link = "/#slope-10000010" + "00".repeat(27)

// Uses Remove by the keys, which need no Chromium. The first arrow aims at column 15, row 7.
pub fn take_down(tab: BrowserTab, column: Int, row: Int) { use_at(tab, "Remove", column, row) }

pub fn use_at(tab: BrowserTab, tool: Str, column: Int, row: Int) {
  tab.click(tool)
  tab.press_in(css("#village"), "up")
  for _ in 0..(column - 15).abs() {
    tab.press(if column < 15 { "left" } else { "right" })
  }

  for _ in 0..(row - 7).abs() {
    tab.press(if row < 7 { "down" } else { "up" })
  }

  tab.press("enter")
  tab.press("escape")
}

// Writes the ticket's song in Harp Hollow, in ten edits.
pub fn open_song() -> BrowserTab {
  tab = open_calm()
  for label in [
    "A minor (15, 9, 3)", "Add a bar", "20 G2", "1 beat", "Add a bar", "2 beats", "Add a bar",
    "16 B2", "3 E5", "8 beats",
  ] {
    tab.click(label)
  }

  tab
}

pub const song_bars: List<Text> = [
  "Bar 1 15 9 3 A minor 4 beats",
  "Bar 2 20 1 beat",
  "Bar 3 Rest 2 beats",
  "Bar 4 16 3 8 beats",
]

pub fn bars(tab: BrowserTab) -> List<Text> { tab.texts(css(".bar")) }

// The first bar is number 1.
pub fn pick_bar(tab: BrowserTab, number: Int) { tab.click(css("#bar-{number - 1}")) }

// The lengths that are written on the notes that match, as in "8 20".
pub fn lengths(tab: BrowserTab, selector: Str = ".note:not(.planned)") -> Text {
  tab.texts(css("{selector} .name")).map(label => Text(label.cut(' ').0)).join(" ")
}

pub fn caption(tab: BrowserTab) -> Text { tab.texts(css(".caption")).join("") }

// The toasts, with the newest first.
pub fn notices(tab: BrowserTab) -> List<Text> { tab.texts(css("[data-kind]")) }

pub fn notice(tab: BrowserTab) -> Text { notices(tab).first() else "" }

pub const opening_lengths = "8 20 6 18 3 16 15 3 9 5"

// The browser never holds this speaker back, so it's always ready and never starts again.
pub data Silence {}

pub Silence is Speaker {
  fn switch(self, _is_on: Bool) {}
  fn wait_for_sound(self) -> Speaker.wait_for_sound { :ready }
  fn next_start(self) -> Speaker.next_start { :canceled }
  fn sound(self, _note: Span, _touch: Touch, _strength: F64) {}
  fn pluck(self, _notes: [Span]) {}
  fn bow(self, _notes: [Span], _time: Duration, _stroke: Stroke) {}
  fn whoosh(self, _time: Duration, _strength: F64) {}
}

// With this, picking or moving a bar measures nothing, and so needs no Chromium.
pub data Unmeasured {}

pub Unmeasured is Steadier {
  fn hold(self, _id: Str) {}
}

// The lengths that have been sounded in one way so far.
pub fn heard(touch: Touch) -> List<Int> {
  Speaker.sound.calls
    .filter(call => call.args.touch == touch)
    .map(call => Int(call.args.note.length()))
}

// Waits, and returns each stroke that was bowed just before or meanwhile, as "3.75: 16 3". Of those
// that come in one instant, only the last is heard.
pub fn bowed_during(time: Duration, deed: fn()) -> List<Text> {
  var seen = Speaker.bow.calls.size, strokes = List<Text>()
  deed()
  for quarter in 0..=time.ms() / 250 {
    if quarter > 0 { wait(250ms) }
    if Speaker.bow.calls[seen..].last() is some(call) {
      notes = call.args.notes.map(note => " {note.length()}").join("")
      strokes.push("{(F64(quarter) / 4.0).to_fixed(2)}:{notes}")
    }

    seen = Speaker.bow.calls.size
  }

  strokes
}

pub fn play(tab: BrowserTab, time: Duration) -> List<Text> {
  bowed_during(time, () => tab.click("Play the song"))
}
