// The keys that do something at a single press.
import widgets/shortcuts { Command }
import ./stroll

pub type Shortcut = stop | look_back | talk | logbook | help | pause | walk_on

pub const all = [
  Command { id: Shortcut.stop, label: "Stop", keys: "space" },
  Command { id: Shortcut.look_back, label: "Look back, or ahead", keys: "b" },
  Command { id: Shortcut.talk, label: "Talk to someone", keys: "e" },
  Command { id: Shortcut.logbook, label: "Open the logbook", keys: "l" },
  Command { id: Shortcut.help, label: "Show this help", keys: "?" },
  Command { id: Shortcut.pause, label: "Pause, or walk on", keys: "p" },
]

pub const while_paused = [Command { id: Shortcut.walk_on, label: "Walk on", keys: "escape" }]

var listener = shortcuts.Listener()

pub fn press_key(event: KeyEvent) {
  // Space is still heard in a pause, or it would press the button that has the focus.
  heard = if stroll.is_paused { all[..] + while_paused } else { all.list() }
  shortcut = @listener.press(event, heard) else return
  if event.repeat { return }
  match shortcut {
    :stop => stroll.set_pace(0)
    :look_back => stroll.turn_head()
    :talk => stroll.talk()
    :logbook => stroll.open(:logbook)
    :help => stroll.open(:help)
    :pause => stroll.pause_or_walk_on()
    :walk_on => stroll.walk_on()
  }
}
