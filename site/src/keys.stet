// The keyboard's way to answer and to pause.
import widgets/shortcuts { Command }
import ./board { Gate, gates_per_side }
import ./session

// Side A is 0, and so is the first column.
type Order = pause | side(Int) | column(Int)

var listener = shortcuts.Listener()

// A gate isn't one two-key shortcut, since that would time out while the player thinks.
pub var typed_side: Int? = none

task forget_side {
  restart on session.scene

  @typed_side = none
}

fn commands() -> List<Command<Order>> {
  var found: List<Command<Order>> = [
    Command { id: :pause, label: "Pause", keys: "p" },
    Command { id: :pause, label: "Pause", keys: "escape" },
  ]

  if session.scene is not :question(_) { return found }
  for side, letter in ["a", "b"] {
    for keys in ["{letter}", "shift+{letter}"] {
      found.push(Command { id: :side(side), label: "Choose a side", keys })
    }
  }

  for column in 0..gates_per_side {
    found.push(Command { id: :column(column), label: "Choose a gate", keys: "{column + 1}" })
  }

  found
}

pub fn press(event: KeyEvent) {
  if session.screen != :playing or event.repeat { return }
  order = @listener.press(event, commands()) else return
  match order {
    :pause => session.pause()
    :side(side) => @typed_side = side
    :column(column) => {
      if @typed_side is some(side) { session.direct_to(Gate(side * gates_per_side + column)) }
    }
  }
}
