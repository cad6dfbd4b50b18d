// The keys that do something at a single press.
import widgets/shortcuts { Command }
import ./input
import ./stroll

pub type Shortcut =
  | stop
  | look_back
  | talk
  | logbook
  | help
  | pause
  | walk_on
  | back
  | forward
  | start
  | present
  | stand

pub const all = [
  Command { id: Shortcut.stop, label: "Stop", keys: "space" },
  Command { id: Shortcut.look_back, label: "Look back, or ahead", keys: "b" },
  Command { id: Shortcut.talk, label: "Talk to someone", keys: "e" },
  Command { id: Shortcut.logbook, label: "Open the logbook", keys: "l" },
  Command { id: Shortcut.help, label: "Show this help", keys: "?" },
  Command { id: Shortcut.pause, label: "Pause, or walk on", keys: "p" },
]

pub const while_paused = [
  Command { id: Shortcut.back, label: "Back 0.1 s", keys: "left" },
  Command { id: Shortcut.forward, label: "Forward 0.1 s", keys: "right" },
  Command { id: Shortcut.start, label: "Go to the timeline's start", keys: "home" },
  Command { id: Shortcut.present, label: "Go to the present", keys: "end" },
  Command { id: Shortcut.stand, label: "Standing here, or your own view", keys: "c" },
  Command { id: Shortcut.walk_on, label: "Walk on", keys: "escape" },
]

var listener = shortcuts.Listener()

pub fn press_key(event: KeyEvent) {
  // Space is still heard in a pause, or it would press the button that has the focus.
  heard = if stroll.is_paused { all[..] + while_paused } else { all.list() }
  shortcut = @listener.press(event, heard) else return

  // Only an arrow repeats, and not one that was already steering her when she paused.
  if event.repeat and not input.is_down(event.code) { return }
  match shortcut {
    :stop => stroll.set_pace(0)
    :look_back => stroll.turn_head()
    :talk => stroll.talk()
    :logbook => stroll.open(:logbook)
    :help => stroll.open(:help)
    :pause => stroll.pause_or_walk_on()
    :walk_on => stroll.walk_on()
    :back => stroll.step_back()
    :forward => stroll.step_forward()
    :start => stroll.pick(stroll.journey.ticks_kept())
    :present => stroll.pick(0)
    :stand => stroll.set_standing(not stroll.journey.is_standing())
  }
}
