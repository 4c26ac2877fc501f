// Playing by the keyboard.
import widgets/shortcuts { Command }
import ./alphabet { Letter }
import ./bench
import ./moves

pub type Action = previous_space | next_space | back_up | rub_out

pub const commands: List<Command<Action>> = [
  Command { id: Action.previous_space, label: "Go to the previous space", keys: "left" },
  Command { id: Action.next_space, label: "Go to the next space", keys: "right" },
  Command { id: Action.back_up, label: "Rub out a letter", keys: "backspace" },
  Command { id: Action.rub_out, label: "Rub out all the pencil", keys: "escape" },
]

var listener = shortcuts.Listener()

pub fn press(event: KeyEvent) {
  if not bench.is_workable or event.ctrl or event.meta or event.alt { return }

  // Enter isn't among the commands, since a button that has the focus needs it.
  if event.key == "Enter" and event.target_is_self {
    enter(event)
  } else if Letter.parse(event.key) is some(letter) {
    bench.type_letter(letter)
  } else {
    run(action_for(event) else return)
  }

  Window.focus("tile")
}

// A cut is for good, so it takes a new press. A held key may have been meant for something else.
pub fn enter(event: KeyEvent) {
  if not event.repeat { moves.cut() }
}

// This is kept out of `press`, so that the proofs about cutting needn't look inside shortcuts.
fn action_for(event: KeyEvent) -> Action? { @listener.press(event, commands) }

fn run(action: Action) {
  match action {
    :previous_space => bench.move_cursor(-1)
    :next_space => bench.move_cursor(1)
    :back_up => bench.back_up()
    :rub_out => bench.rub_out()
  }
}
