// Compares what the page shows and keeps with a plain list of the villages that it has shown.
import random
import test_tabs { BrowserTab, css, open_blank_tab, wait }
import ../panels/steadying { Steadier }
import ../rules/postcard
import ../rules/presets { preset, village_name }
import ../rules/sketch { crowded, four_bars, sketch }
import ../rules/song { Bar, Song }
import ../rules/strings { notes_of }
import ../rules/tools { Tool }
import ../rules/village { Cell, Hill, Village }
import ../sound/speaker { Speaker }
import ./helpers/controls { pick_bar }
import ./helpers/fakes { Silence, Unmeasured }
import ./helpers/menu { choose, copied_link, earlier_villages, pick_earlier }
import ./helpers/screen { bars, houses, lengths, notice, notices }
import ./helpers/stored { keep_elsewhere, kept, listed }
import ./helpers/villages { broken_link }

with test_tabs, Speaker = Silence {}, Steadier = Unmeasured {}

type Cells = List<Cell> where it.size <= 8

// What a link or another tab brings. It's often a village that the page also knows some other way.
type Source =
  | menu(Hill)
  | with_song(Hill)
  | built(hill: Hill, roofs: Cells, chimneys: Cells)
  | in_history(u8)
  | kept

type Step =
  | open_link(Source)
  | open_broken_link
  | copy_link
  | start_from(Hill)
  | start_bare(Hill)
  | pick_earlier(u8)
  | use(Tool)
  | add_bar
  | delete_first_bar
  | take_song_home
  | undo
  | redo
  | listen
  | reload
  | other_tab(Source)

// This is where the first press of an arrow key aims.
const middle = Cell { column: 15, row: 7 }

// A village from a link remembers the one that was the player's own when that link was opened.
// `is_trying` says that the player's song is just the last that they took home, unedited.
type Seen { village: Village, opened_over: Village? = none, is_trying: Bool = false }
type Model { kept: Village, trail: List<Seen>, at: Int = 0, earlier: List<Village> = [] }

fn Model.new(kept: Village) -> Model { Model { kept, trail: [Seen { village: kept }] } }

fn Model.shown(self) -> Village { @trail[@at].village }

fn Model.is_shared(self) -> Bool { @trail[@at].opened_over is not none }

fn Model.is_trying(self) -> Bool { @trail[@at].is_trying }

fn Model.find(self, source: Source) -> Village {
  match source {
    :menu(hill) => preset(hill)
    :with_song(hill) => preset(hill).with_song(Song { bars: four_bars.bars[Int(hill)..] })
    :built(hill, roofs, chimneys) => crowded(hill, roofs, chimneys)
    :in_history(place) => @trail[Int(place) % @trail.size].village
    :kept => @kept
  }
}

fn Model.show(edit self, village: Village) {
  if village == @shown() { return }
  is_trying = @is_trying()
  @at += 1
  @trail.truncate(@at)
  @trail.push(Seen { village, opened_over: @kept, is_trying })
}

fn Model.make_mine(edit self, village: Village, keeps_song: Bool) {
  @show(village)
  @trail[@at].opened_over = none
  if not keeps_song { @trail[@at].is_trying = false }
}

fn is_from_menu(village: Village) -> Bool {
  village == preset(village.hill) or village == Village(village.hill)
}

fn Model.set_aside(edit self, picked: Village?) {
  if is_from_menu(@kept) { return }
  var list = [@kept] + @earlier.filter(village => village != @kept)
  if list.size > 8 and list.find_last_where(village => village != picked) is some(oldest) {
    list.remove(oldest)
  }

  @earlier = list
}

fn Model.choose(edit self, village: Village) {
  if village != @kept { @set_aside(copy village) }
  @make_mine(village, village == @kept)
}

fn Model.build(edit self, built: Village) {
  if built == @shown() { return }
  if @is_shared() and built != @kept { @set_aside(none) }
  @make_mine(built, not @is_shared() and built.song == @kept.song)
}

fn Model.shows_shared_song(self) -> Bool { @is_shared() and not @shown().song.bars.is_empty() }

fn Model.take_song_home(edit self) {
  if not @shows_shared_song() { return }
  song = copy @shown().song
  is_own_song = @kept.song != Song {} and not @is_trying()
  if is_own_song and @kept.song != song { @set_aside(none) }
  is_trying = not (is_own_song and @kept.song == song)
  @at += 1
  @trail.truncate(@at)
  @trail.push(Seen { village: @kept.with_song(song), is_trying })
}

fn with_rest(village: Village) -> Village {
  bars = village.song.bars
  if bars.size == 32 {
    village
  } else {
    village.with_song(Song { bars: bars + [Bar { beats: 4 }] })
  }
}

fn without_first_bar(village: Village) -> Village {
  bars = village.song.bars
  if bars.is_empty() { village } else { village.with_song(Song { bars: bars[1..] }) }
}

fn Model.start_over(edit self, kept: Village) { self = Model { ..Model(kept), earlier: @earlier } }

// Another tab has kept this village. A shared one stays in view, one step after it.
fn Model.hear_of(edit self, kept: Village) {
  seen = @trail[@at]
  @start_over(kept)
  if seen.opened_over is not none {
    @trail.push(Seen { village: seen.village, opened_over: kept })
    @at = 1
  }
}

fn Model.follow(edit self, step: Step) {
  match step {
    :open_link(source) => @show(@find(source))
    :start_from(hill) => @choose(preset(hill))
    :start_bare(hill) => @choose(Village(hill))
    :pick_earlier(place) => if not @earlier.is_empty() {
      @choose(copy @earlier[Int(place) % @earlier.size])
    }
    :use(tool) => @build(tool.applied_to(@shown(), middle))
    :add_bar => @build(with_rest(@shown()))
    :delete_first_bar => @build(without_first_bar(@shown()))
    :take_song_home => @take_song_home()
    :undo => @at = max(@at - 1, 0)
    :redo => @at = min(@at + 1, @trail.size - 1)
    :listen | :open_broken_link | :copy_link => {}
    :reload => {
      is_trying = @is_trying()
      @start_over(copy @kept)
      @trail[0].is_trying = is_trying
    }
    :other_tab(source) => if @find(source) != @kept { @hear_of(@find(source)) }
  }

  @kept = @trail[@at].opened_over else @shown()
}

fn as_listed(village: Village) -> Text {
  houses = village.plots.count(plot => plot.storeys > 0).with_noun("house", "houses")
  notes = notes_of(village).size.with_noun("note", "notes")
  bars = village.song.bars.size
  "The {village.hill.name}, {houses}, {notes}"
    + if bars > 0 { ", {bars.with_noun("bar", "bars")}" } else { "" }
}

fn perform(tab: BrowserTab, step: Step, model: Model) {
  match step {
    :open_link(source) => tab.visit("/#{postcard.write(model.find(source))}")
    :open_broken_link => tab.visit(broken_link)
    :copy_link => {
      expect copied_link(tab) == "/#{postcard.write(model.shown())}"
    }
    :start_bare(hill) => choose(tab, "Start on a bare {hill.name}")
    :start_from(hill) => choose(tab, "Start from {village_name(hill)}")
    :pick_earlier(place) => if not model.earlier.is_empty() {
      expect earlier_villages(tab) == model.earlier.map(as_listed)
      pick_earlier(tab, Int(place) % model.earlier.size)
    }
    :use(tool) => {
      tab.click(tool.label)
      for key in ["up", "enter", "escape"] { tab.press_in(css("#village"), key) }
    }
    :add_bar => tab.click("Add a bar")
    :delete_first_bar => if not model.shown().song.bars.is_empty() {
      pick_bar(tab, 1)
      tab.click("Delete")
    }
    :take_song_home => if model.shows_shared_song() { tab.click("Take this song home") }
    :undo => tab.press("ctrl+z")
    :redo => tab.press("ctrl+shift+z")
    :listen => {
      if not model.shown().song.bars.is_empty() { pick_bar(tab, 1) }
      tab.press("e")
      wait(6s)
    }
    :reload => tab.reload()
    :other_tab(source) => act_as_other_tab(tab, model.find(source), model)
  }
}

// Does what another tab would, as it keeps a village whose song is the player's own.
fn act_as_other_tab(tab: BrowserTab, village: Village, model: Model, is_heard: Bool = true) {
  keep_elsewhere(tab, postcard.write(village), is_heard: is_heard)
  if village != model.kept { tab.store(:local, "tried", none, is_heard: is_heard) }
}

// What a reload would find.
type Stored { kept: Village, earlier: List<Village> }

fn Stored.new(tab: BrowserTab) -> Stored {
  Stored {
    kept: postcard.parse(kept(tab)) else panic("no village is kept"),
    earlier: listed(tab).filter_map(postcard.parse),
  }
}

// These are the only ways to lose a village that the player built, whatever the model says. Another
// tab answers for its own writes. `pushed_off` gathers those that a full list has dropped, and
// `taken` the songs that were new to the player's village when they came home.
fn expect_no_loss(
  before: Stored,
  after: Stored,
  step: Step,
  was_shared: Bool,
  edit pushed_off: List<Village>,
  edit taken: List<Song>,
) {
  dropped = before.earlier.filter(village => not after.earlier.has(village))
  expect dropped.is_empty() or (dropped.size == 1 and after.earlier.size == 8)
  pushed_off.extend(dropped)
  was_taken = taken.has(before.kept.song)
  if step is :take_song_home and after.kept != before.kept { taken.push(after.kept.song) }

  if after.kept == before.kept or after.earlier.has(before.kept) { return }
  is_tool_work = Tool.all.any(tool => tool.applied_to(before.kept, middle) == after.kept)
  is_song_work =
    after.kept == with_rest(before.kept) or after.kept == without_first_bar(before.kept)
  only_gained_a_song = after.kept.with_song(Song {}) == before.kept
  only_lost_a_tried_song = was_taken and after.kept.with_song(before.kept.song) == before.kept
  expect is_from_menu(before.kept)
    or step is :undo | :other_tab(_)
    or (step is :use(_) | :redo and is_tool_work and not was_shared)
    or (step is :add_bar | :delete_first_bar | :redo and is_song_work and not was_shared)
    or (step is :take_song_home | :redo and (only_gained_a_song or only_lost_a_tried_song))
    or (step is :redo and pushed_off.has(before.kept))
}

// The visit starts with `earlier_count` earlier villages, since few visits would fill the list
// themselves. A frozen tab doesn't hear the others, and only has to be right again after its next
// step.
fn compare(steps: [Step], earlier_count: Int = 0, is_frozen: Bool = false) {
  var model = Model(preset(:knoll)), pushed_off = List<Village>(), taken = List<Song>()
  model.earlier = List.filled_by(earlier_count, i => sketch([(0, 9), (i + 1, 9)]))
  tab = open_blank_tab()
  tab.store(:local, "earlier", model.earlier.map(postcard.write).join("\n"))
  keep_elsewhere(tab, postcard.write(model.kept))
  tab.visit("/")
  for step in steps {
    if is_frozen and step is :other_tab(source) {
      act_as_other_tab(tab, model.find(source), model, is_heard: false)
      model.follow(step)
      continue
    }

    before = Stored(tab)
    perform(tab, step, model)
    after = Stored(tab)
    expect_no_loss(before, after, step, model.is_shared(), edit pushed_off, edit taken)
    model.follow(step)
    expect lengths(tab) == notes_of(model.shown()).map(note => "{note.length()}").join(" ")
    expect houses(tab) == model.shown().plots.count(plot => plot.storeys > 0)
    expect bars(tab).size == model.shown().song.bars.size
    expect tab.is_visible("Take this song home") == model.shows_shared_song()
    expect tab.stored(:local, "village") == "\"{postcard.write(model.kept)}\""
    expect after.earlier == model.earlier
    expect tab.is_disabled("Undo") == (model.at == 0)
    expect tab.is_disabled("Redo") == (model.at == model.trail.size - 1)

    // However it came to be showing, the village that's kept is never called a shared one.
    is_own = model.shown() == after.kept
    if is_own {
      expect not notices(tab).any(text => text.contains("shared village"))
    }

    if step is :open_link(_) { expect notice(tab).contains("shared village") != is_own }
  }
}

type Steps = List<Step> where it.size <= 8

// Going back and forth at the end lands on the latest villages from both sides.
const back_and_forth: List<Step> = [:undo, :undo, :undo, :redo, :redo, :redo]

test "the kept village is the one that's showing, or the one that its link was opened over" (
  steps: Steps,
) {
  set_time_limit(120s)
  compare(steps + back_and_forth, earlier_count: 7)
}

// Reloads and other tabs clear the history, so here they're rare, and it grows deep.
fn long_visit(seed: Int) -> List<Step> {
  var rng = random.new(seed), steps = List<Step>()
  while steps.size < 200 {
    hill = Hill.all[rng.below(3)]
    cells = List.filled_by(8, _ => Cell { column: rng.below(31), row: rng.below(15) })
    sources: List<Source> = [
      :built(hill, cells[..6], cells[6..]),
      :in_history(u8(rng.below(256))),
      :kept,
      :with_song(hill),
    ]
    source = sources[rng.below(4)]
    steps.append(match rng.below(68) {
      0..=17 => [:open_link(source)]
      18..=27 => [:use(Tool.all[rng.below(4)])]
      28..=34 => List.filled(1 + rng.below(8), Step.undo)
      35..=41 => List.filled(1 + rng.below(8), Step.redo)
      42 => [:start_from(hill)]
      43 => [:start_bare(hill)]
      44..=45 => [:copy_link]
      46 => [:open_broken_link]
      47 => [:listen]
      48 => [:reload]
      49..=52 => [:pick_earlier(u8(rng.below(256)))]
      53..=57 => [:add_bar]
      58..=60 => [:delete_first_bar]
      61..=63 => [:take_song_home]
      64..=66 => [:open_link(:with_song(hill)), :take_song_home]
      else => [:other_tab(source)]
    })
  }

  steps
}

test "a long visit keeps the right village at every step" {
  set_time_limit(480s)
  seed = each(0..4)
  compare(long_visit(seed), earlier_count: 8 - seed)
}

test "starting from the village that a link is showing makes it the player's own" {
  compare([:open_link(:menu(:slope)), :start_from(:slope), :undo, :redo, :reload])
}

test "a link to the player's own village, while it's showing, leaves it their own" {
  compare([:start_from(:slope), :open_link(:menu(:slope)), :undo, :redo, :reload])
}

test "a link to the player's own village isn't called shared, even when it follows one that is" {
  compare([:open_link(:menu(:slope)), :open_link(:kept), :undo, :redo])
}

test "a shared village stays a shared one when another tab keeps the same village" {
  compare([:open_link(:menu(:slope)), :other_tab(:menu(:slope)), :other_tab(:menu(:saddle)), :undo])
}

// These leave the page on each kind of village, with and without steps to undo and redo.
const openings: List<List<Step>> = [
  [:use(:house), :use(:remove), :undo],
  [:open_link(:menu(:slope))],
  [:open_link(:menu(:slope)), :undo],
  [:open_link(:menu(:slope)), :use(:house)],
  [:open_link(:menu(:slope)), :use(:house), :undo],
]

test "a tab that missed another's write does just what it would have done if it had heard" {
  set_time_limit(120s)
  missed = Step.other_tab(:built(:saddle, [Cell { column: 9, row: 3 }], []))
  next = each(Step.undo, :redo, :use(:house), :add_bar, :start_bare(:knoll), :pick_earlier(0))
  compare(
    openings[each(0..openings.size)] + [missed, next, :undo],
    earlier_count: 1,
    is_frozen: true,
  )
}

test "a tab that missed another's song doesn't write over it" {
  next = each(Step.use(:house), :add_bar, :start_from(:knoll))
  compare([:other_tab(:with_song(:knoll)), next, :reload], is_frozen: true)
}

test "a tab that missed another's buildings or song loses neither by taking a song home" {
  // In the second case, the other tab has deleted one of the player's two bars.
  missed = each(Source.built(:saddle, [Cell { column: 9, row: 3 }], []), :in_history(1))
  opening: List<Step> = [:add_bar, :add_bar, :open_link(:with_song(:slope))]
  compare(opening + [:other_tab(missed), :take_song_home, :undo, :redo], is_frozen: true)
}

test "a song that's taken home over another pushes only the oldest off a full list" {
  compare(
    [:add_bar, :open_link(:with_song(:slope)), :take_song_home, :undo, :redo],
    earlier_count: 8,
  )
}

test "a shared village that's just the same as the player's goes home in one step" {
  opening: List<Step> = [:open_link(:with_song(:slope)), :other_tab(:with_song(:slope))]
  compare(opening + [:take_song_home] + back_and_forth)
}

test "a tried song stays one through each step that leaves it unedited in the player's village" {
  set_time_limit(120s)
  between: List<List<Step>> = [
    [:use(:house)],
    [:add_bar],
    [:add_bar, :undo],
    [:undo, :redo, :reload],
    [:start_from(:knoll), :undo],
    [:start_from(:knoll), :pick_earlier(0)],
    [:start_from(:knoll), :pick_earlier(0), :open_link(:with_song(:slope)), :take_song_home],
    [:open_link(:with_song(:slope)), :take_song_home],
    [:open_link(:with_song(:slope)), :use(:house)],
  ]

  first: List<Step> = [:open_link(:with_song(:slope)), :take_song_home]
  compare(
    first + between[each(0..between.size)] + [:open_link(:with_song(:saddle)), :take_song_home]
  )
}
