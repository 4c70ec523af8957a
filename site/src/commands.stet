// The keyboard's shortcuts.
import widgets/shortcuts { Command }
import ./rules/gates { Gate }
import ./session

pub type Shortcut = load(Gate) | unpick | suggest | end_week

pub live commands = [
  Command { id: Shortcut.load(:pairs), label: "Put the picked cards in Pairs", keys: "p" },
  Command { id: Shortcut.load(:runs), label: "Put the picked cards in Runs", keys: "r" },
  Command { id: Shortcut.load(:suit), label: "Put the picked cards in Suit", keys: "s" },
  Command { id: Shortcut.unpick, label: "Unpick the cards", keys: "escape" },
  Command { id: Shortcut.suggest, label: "Suggest a release", keys: "h" },
  Command { id: Shortcut.end_week, label: "End the week", keys: "e" },
]

var listener = shortcuts.Listener()

pub fn press(event: KeyEvent) {
  // A key that's held down mustn't play one week after another.
  if event.repeat or not session.is_playing { return }
  shortcut = @listener.press(event, @commands) else return
  match shortcut {
    :load(gate) => session.load(gate)
    :unpick => session.drop_picked()
    :suggest => session.suggest()
    :end_week => session.end_week()
  }
}
