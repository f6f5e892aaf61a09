// The whole game can be played from the keyboard.
import widgets/shortcuts { Command, Listener }
import ./input

pub type Action = clockwise | counterclockwise | next_paddle | previous_paddle | undo | hint

pub const commands: List<Command<Action>> = [
  Command { id: :clockwise, label: "Wind clockwise", keys: "right" },
  Command { id: :counterclockwise, label: "Wind counterclockwise", keys: "left" },
  Command { id: :next_paddle, label: "Next paddle", keys: "down" },
  Command { id: :previous_paddle, label: "Previous paddle", keys: "up" },
  Command { id: :undo, label: "Undo a move", keys: "z" },
  Command { id: :hint, label: "Take a hint", keys: "h" },
]

var listener = Listener()

pub fn press(event: KeyEvent) {
  match @listener.press(event, commands) {
    :clockwise => input.nudge(1)
    :counterclockwise => input.nudge(-1)
    :next_paddle => input.choose_along(1)
    :previous_paddle => input.choose_along(-1)
    :undo => input.undo()
    :hint => input.take_hint()
    none => {}
  }
}
