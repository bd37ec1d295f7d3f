// The keyboard's shortcuts.
import widgets/shortcuts { Command }
import ./arranging
import ./play
import ./views/help

pub type Action = proceed | switch_speed | skip_to_night | help

pub const all: List<Command<Action>> = [
  Command { id: :proceed, label: "Play, pause or wake the flock", keys: "p" },
  Command { id: :switch_speed, label: "Go faster or slower", keys: "f" },
  Command { id: :skip_to_night, label: "Skip to night", keys: "n" },
  Command { id: :help, label: "Show this help", keys: "?" },
]

var listener = shortcuts.Listener()

pub fn press(event: KeyEvent) {
  arranging.press_key(event)
  chosen = @listener.press(event, all) else return
  match chosen {
    :proceed => play.proceed()
    :switch_speed => play.switch_speed()
    :skip_to_night => play.skip_to_night()
    :help => help.open()
  }
}
