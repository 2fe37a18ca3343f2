// Takes a visit's steps on the page and in the model, and compares the two after each.
import test_tabs { BrowserTab, css, open_blank_tab, wait }
import ../../rules/postcard
import ../../rules/presets { preset, village_name }
import ../../rules/sketch { sketch }
import ../../rules/song { Song }
import ../../rules/strings { notes_of }
import ../../rules/village { Village }
import ../helpers/controls { pick_bar }
import ../helpers/menu { choose, copied_link, earlier_villages, pick_earlier }
import ../helpers/screen { bars, houses, lengths, notice, notices }
import ../helpers/stored { keep_elsewhere }
import ../helpers/villages { broken_link }
import ./losses { Stored, expect_no_loss }
import ./model { Model, Step }

// The visit starts with `earlier_count` earlier villages, since few visits would fill the list
// themselves. A frozen tab doesn't hear the others, and only has to be right again after its next
// step.
pub fn compare_with_model(steps: [Step], earlier_count: Int = 0, is_frozen: Bool = false) {
  var model = Model(preset(:knoll)), pushed_off = List<Village>(), taken = List<Song>()
  model.earlier = List.filled_by(earlier_count, i => sketch([(0, 9), (i + 1, 9)]))
  tab = open_blank_tab()
  tab.store(:local, "earlier", model.earlier.map(postcard.write).join("\n"))
  keep_elsewhere(tab, postcard.write(model.kept))
  tab.visit("/")
  for step in steps {
    if is_frozen and step is :other_tab(source) {
      act_as_other_tab(tab, model.find(source), model, is_heard: false)
      model.follow(step)
      continue
    }

    before = Stored(tab)
    perform(tab, step, model)
    after = Stored(tab)
    expect_no_loss(before, after, step, model.is_shared(), edit pushed_off, edit taken)
    model.follow(step)
    expect lengths(tab) == notes_of(model.shown()).map(note => "{note.length()}").join(" ")
    expect houses(tab) == model.shown().plots.count(plot => plot.storeys > 0)
    expect bars(tab).size == model.shown().song.bars.size
    expect tab.is_visible("Take this song home") == model.shows_shared_song()
    expect tab.stored(:local, "village") == "\"{postcard.write(model.kept)}\""
    expect after.earlier == model.earlier
    expect tab.is_disabled("Undo") == (model.at == 0)
    expect tab.is_disabled("Redo") == (model.at == model.trail.size - 1)

    // However it came to be showing, the village that's kept is never called a shared one.
    is_own = model.shown() == after.kept
    if is_own {
      expect not notices(tab).any(text => text.contains("shared village"))
    }

    if step is :open_link(_) { expect notice(tab).contains("shared village") != is_own }
  }
}

fn perform(tab: BrowserTab, step: Step, model: Model) {
  match step {
    :open_link(source) => tab.visit("/#{postcard.write(model.find(source))}")
    :open_broken_link => tab.visit(broken_link)
    :copy_link => {
      expect copied_link(tab) == "/#{postcard.write(model.shown())}"
    }
    :start_bare(hill) => choose(tab, "Start on a bare {hill.name}")
    :start_from(hill) => choose(tab, "Start from {village_name(hill)}")
    :pick_earlier(place) => if not model.earlier.is_empty() {
      expect earlier_villages(tab) == model.earlier.map(as_listed)
      pick_earlier(tab, Int(place) % model.earlier.size)
    }
    :use(tool) => {
      tab.click(tool.label)
      for key in ["up", "enter", "escape"] { tab.press_in(css("#village"), key) }
    }
    :add_bar => tab.click("Add a bar")
    :delete_first_bar => if not model.shown().song.bars.is_empty() {
      pick_bar(tab, 1)
      tab.click("Delete")
    }
    :take_song_home => if model.shows_shared_song() { tab.click("Take this song home") }
    :undo => tab.press("ctrl+z")
    :redo => tab.press("ctrl+shift+z")
    :listen => {
      if not model.shown().song.bars.is_empty() { pick_bar(tab, 1) }
      tab.press("e")
      wait(6s)
    }
    :reload => tab.reload()
    :other_tab(source) => act_as_other_tab(tab, model.find(source), model)
  }
}

// Does what another tab would, as it keeps a village whose song is the player's own.
fn act_as_other_tab(tab: BrowserTab, village: Village, model: Model, is_heard: Bool = true) {
  keep_elsewhere(tab, postcard.write(village), is_heard: is_heard)
  if village != model.kept { tab.store(:local, "tried", none, is_heard: is_heard) }
}

fn as_listed(village: Village) -> Text {
  houses = village.plots.count(plot => plot.storeys > 0).with_noun("house", "houses")
  notes = notes_of(village).size.with_noun("note", "notes")
  bars = village.song.bars.size
  "The {village.hill.name}, {houses}, {notes}"
    + if bars > 0 { ", {bars.with_noun("bar", "bars")}" } else { "" }
}
