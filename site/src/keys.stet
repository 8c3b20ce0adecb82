// Keyboard shortcuts, so that one hand can work the tap while the other swirls.
import widgets/shortcuts { Command }
import ./flow { Flow }
import ./navigation
import ./session

pub type Shortcut = one_drop | toggle(Flow) | close | swirl | wash_down

const tap_commands: List<Command<Shortcut>> = [
  Command { id: :one_drop, label: "Add one drop", keys: "1" },
  Command { id: :toggle(:drip), label: "Start or stop a drip", keys: "2" },
  Command { id: :toggle(:trickle), label: "Start or stop a trickle", keys: "3" },
  Command { id: :toggle(:stream), label: "Start or stop a stream", keys: "4" },
  Command { id: :close, label: "Close the tap", keys: "escape" },
]

const flask_commands: List<Command<Shortcut>> = [
  Command { id: :swirl, label: "Swirl the flask", keys: "s" },
  Command { id: :wash_down, label: "Wash down the walls", keys: "w" },
]

var listener = shortcuts.Listener()

pub live commands: List<Command<Shortcut>> = match (navigation.screen, session.step) {
  (:bench, :prepare) => tap_commands
  (:bench, :titrate) => tap_commands + flask_commands
  else => []
}

pub fn press(key: KeyEvent) {
  // A held key would otherwise flick the tap open and shut.
  if key.repeat { return }

  shortcut = @listener.press(key, @commands) else return
  match shortcut {
    :one_drop => session.add_one_drop()
    :toggle(flow) => session.toggle_tap(flow)
    :close => session.close_tap()
    :swirl => session.swirl()
    :wash_down => session.perform(:wash_down)
  }
}
