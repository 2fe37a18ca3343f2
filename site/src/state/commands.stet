// The keys that work anywhere on the page.
import widgets/shortcuts { Command, Listener }
import ../rules/tools { Tool }
import ./evening
import ./hand
import ./ringing
import ./town

pub type Deed = pick_up(Tool) | evening | sound | undo | redo

pub const commands: List<Command<Deed>> = [
  Command { id: :pick_up(:house), label: "Build houses", keys: "1" },
  Command { id: :pick_up(:chimney), label: "Build chimneys", keys: "2" },
  Command { id: :pick_up(:remove), label: "Take things down", keys: "3" },
  Command { id: :pick_up(:strum), label: "Strum the strings", keys: "4" },
  Command { id: :evening, label: "Call or end the evening", keys: "e" },
  Command { id: :sound, label: "Listen or mute", keys: "m" },
  Command { id: :undo, label: "Undo", keys: "mod+z" },
  Command { id: :redo, label: "Redo", keys: "mod+shift+z" },
]

var listener = Listener()

pub fn press_key(event: KeyEvent) {
  deed = @listener.press(event, commands) else return
  if event.repeat and deed is :evening | :sound { return }
  match deed {
    :pick_up(tool) => hand.pick_up(tool)
    :evening => evening.begin_or_end()
    :sound => ringing.toggle_sound()
    :undo => town.step_back()
    :redo => town.step_forward()
  }
}
