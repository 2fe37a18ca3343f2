// Compares what the page shows and keeps with a plain list of the villages that it has shown.
import test_tabs { BrowserTab, css, open_blank_tab, open_tab, wait }
import ./player { Silence, choose, lengths }
import ./rules/postcard
import ./rules/presets { preset, village_name }
import ./rules/strings { notes_of }
import ./rules/tools { Tool }
import ./rules/village { Cell, Hill, Village }
import ./sound/speaker { Speaker }

with test_tabs, Speaker = Silence {}

// Links hold the menu's own villages, so that one village often arrives both ways.
type Step =
  | open_link(Hill)
  | start_from(Hill)
  | use(Tool)
  | undo
  | redo
  | listen
  | reload
  | other_tab(Hill)

// This is where the first press of an arrow key aims.
const middle = Cell { column: 15, row: 7 }

type Seen { village: Village, is_mine: Bool }
type Model { kept: Village, trail: List<Seen>, at: Int = 0 }

fn Model.new(kept: Village) -> Model {
  Model { kept, trail: [Seen { village: kept, is_mine: true }] }
}

fn Model.shown(self) -> Village { @trail[@at].village }

fn Model.show(edit self, village: Village) {
  if village == @shown() { return }
  @at += 1
  @trail.truncate(@at)
  @trail.push(Seen { village, is_mine: false })
}

fn Model.make_mine(edit self, village: Village) {
  @show(village)
  @trail[@at].is_mine = true
}

fn Model.follow(edit self, step: Step) {
  match step {
    :open_link(hill) => @show(preset(hill))
    :start_from(hill) => @make_mine(preset(hill))
    :use(tool) => {
      built = tool.applied_to(@shown(), middle)
      if built != @shown() { @make_mine(built) }
    }
    :undo => @at = max(@at - 1, 0)
    :redo => @at = min(@at + 1, @trail.size - 1)
    :listen => {}
    :reload => self = Model(@kept)
    :other_tab(hill) => if preset(hill) != @kept { self = Model(preset(hill)) }
  }

  if @trail[@at].is_mine { @kept = @shown() }
}

fn as_stored(village: Village) -> Text { "\"{postcard.write(village)}\"" }

fn perform(tab: BrowserTab, step: Step) {
  match step {
    :open_link(hill) => tab.visit("/#{postcard.write(preset(hill))}")
    :start_from(hill) => choose(tab, "Start from {village_name(hill)}")
    :use(tool) => {
      tab.click(tool.label)
      for key in ["up", "enter", "escape"] { tab.press_in(css("#village"), key) }
    }
    :undo => tab.press("ctrl+z")
    :redo => tab.press("ctrl+shift+z")
    :listen => {
      tab.press("e")
      wait(6s)
    }
    :reload => tab.reload()
    :other_tab(hill) => tab.store(:local, "village", as_stored(preset(hill)))
  }
}

fn compare(steps: [Step]) {
  var model = Model(preset(:knoll))
  tab = open_blank_tab()
  tab.store(:local, "village", as_stored(model.kept))
  tab.visit("/")
  for step in steps {
    perform(tab, step)
    model.follow(step)
    expect lengths(tab) == notes_of(model.shown()).map(note => "{note.length()}").join(" ")
    expect tab.stored(:local, "village") == as_stored(model.kept)
  }
}

type Steps = List<Step> where it.size <= 8

// Going back and forth at the end lands on the latest villages from both sides.
const back_and_forth: List<Step> = [:undo, :undo, :undo, :redo, :redo, :redo]

test "the kept village is always the last of the player's own that was shown" (steps: Steps) {
  set_time_limit(120s)
  compare(steps + back_and_forth)
}

test "starting from the village that a link is showing makes it the player's own" {
  compare([:open_link(:slope), :start_from(:slope), :undo, :redo, :reload])
}

test "a link to the player's own village, while it's showing, leaves it their own" {
  compare([:start_from(:slope), :open_link(:slope), :undo, :redo, :reload])
}
