// The keys that do something at a single press.
import widgets/shortcuts { Command }
import ./stroll

pub type Shortcut = stop | look_back | talk | logbook | help

pub const all = [
  Command { id: Shortcut.stop, label: "Stop", keys: "space" },
  Command { id: Shortcut.look_back, label: "Look back, or ahead", keys: "b" },
  Command { id: Shortcut.talk, label: "Talk to someone", keys: "e" },
  Command { id: Shortcut.logbook, label: "Open the logbook", keys: "l" },
  Command { id: Shortcut.help, label: "Show this help", keys: "?" },
]

var listener = shortcuts.Listener()

pub fn press_key(event: KeyEvent) {
  shortcut = @listener.press(event, all) else return
  if event.repeat { return }
  match shortcut {
    :stop => stroll.set_pace(0)
    :look_back => stroll.turn_head()
    :talk => stroll.talk()
    :logbook => stroll.open(:logbook)
    :help => stroll.open(:help)
  }
}
