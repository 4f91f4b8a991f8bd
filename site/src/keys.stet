// The keyboard's shortcuts. The arrow keys are left to the sliders.
import widgets/shortcuts { Command }
import ./hints
import ./session

pub type Shortcut =
  | lean_left
  | lean_right
  | harder
  | softer
  | next
  | throw
  | peek_left
  | peek_right
  | hint
  | undo
  | start_over

pub const commands: List<Command<Shortcut>> = [
  Command { id: :lean_left, label: "Aim left", keys: "a" },
  Command { id: :lean_right, label: "Aim right", keys: "d" },
  Command { id: :harder, label: "Harder", keys: "w" },
  Command { id: :softer, label: "Softer", keys: "s" },
  Command { id: :peek_left, label: "Binoculars left", keys: "q" },
  Command { id: :peek_right, label: "Binoculars right", keys: "e" },
  Command { id: :next, label: "Next zucchini", keys: "n" },
  Command { id: :throw, label: "Throw, or skip the trip", keys: "t" },
  Command { id: :hint, label: "Hint", keys: "h" },
  Command { id: :undo, label: "Undo", keys: "u" },
  Command { id: :start_over, label: "Start over", keys: "r" },
]

var listener = shortcuts.Listener()

pub fn press(event: KeyEvent) {
  shortcut = @listener.press(event, commands) else return

  // A key that's held down goes on adjusting, but doesn't empty the basket or the history.
  if event.repeat and shortcut is :throw | :undo { return }
  perform(shortcut)
}

fn perform(shortcut: Shortcut) {
  (angle, strength) = (Int(session.aim.angle), Int(session.aim.strength))
  match shortcut {
    :lean_left => session.set_aim(angle - 1, strength)
    :lean_right => session.set_aim(angle + 1, strength)
    :harder => session.set_aim(angle, strength + 1)
    :softer => session.set_aim(angle, strength - 1)
    :peek_left => session.peek_at(session.peek_x - 10)
    :peek_right => session.peek_at(session.peek_x + 10)
    :next => session.choose_next()
    :throw => if session.playback is none { session.throw() } else { session.finish_trip() }
    :hint => hints.ask()
    :undo => session.undo()
    :start_over => session.start_over()
  }
}
