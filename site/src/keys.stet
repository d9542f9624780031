// The keyboard's shortcuts, and the sheet that lists them.
import widgets/dialog
import widgets/shortcuts { Command }
import ./arrange/drag
import ./records/block_form
import ./rules/layout { Spot }
import ./state/document
import ./state/hand

type Order =
  | undo
  | redo
  | help
  | put_down
  | turn_right
  | turn_left
  | pin
  | move
  | correct
  | take_off
  | slide(rows: Int, columns: Int)

const everywhere: List<Command<Order>> = [
  Command { id: :undo, label: "Undo", keys: "mod+z" },
  Command { id: :redo, label: "Redo", keys: "mod+shift+z" },
  Command { id: :help, label: "Show these keys", keys: "?" },
]

const with_a_block: List<Command<Order>> = [
  Command { id: :turn_right, label: "Turn the chosen block right", keys: "r" },
  Command { id: :turn_left, label: "Turn it left", keys: "l" },
  Command { id: :pin, label: "Pin or unpin it", keys: "p" },
  Command { id: :move, label: "Move it to the next spot you press", keys: "m" },
  Command { id: :slide(0, -1), label: "Swap it leftward", keys: "shift+left" },
  Command { id: :slide(0, 1), label: "Swap it rightward", keys: "shift+right" },
  Command { id: :slide(-1, 0), label: "Swap it upward", keys: "shift+up" },
  Command { id: :slide(1, 0), label: "Swap it downward", keys: "shift+down" },
  Command { id: :correct, label: "Edit it", keys: "e" },
  Command { id: :take_off, label: "Send it back to the basket", keys: "b" },
  Command { id: :put_down, label: "Put it down", keys: "escape" },
]

const all_commands = with_a_block + everywhere

var listener = shortcuts.Listener()
var shows_help = false

pub fn show_help() { @shows_help = true }

pub fn press(key: KeyEvent, is_arranging: Bool) {
  if key.key == "Escape" and drag.held is not none { return drag.cancel() }
  commands = if is_arranging and hand.chosen is not none { all_commands } else { everywhere }

  if @listener.press(key, commands) is some(order) { obey(order) }
}

fn obey(order: Order) {
  match order {
    :undo => document.go_back()
    :redo => document.go_forward()
    :help => show_help()
    :put_down => hand.choose(none)
    :turn_right => hand.turn(:right)
    :turn_left => hand.turn(:left)
    :pin => hand.toggle_pin()
    :move => hand.toggle_moving()
    :correct => block_form.open(hand.chosen?.id else return)
    :take_off => hand.take_off(hand.chosen?.id else return)
    :slide(rows, columns) => slide(rows, columns)
  }
}

fn slide(rows: Int, columns: Int) {
  from = copy (hand.spot else return)
  hand.put(hand.chosen?.id else return, Spot {
    row: from.row + rows,
    column: from.column + columns,
  })

  if hand.spot is some(spot) { Window.focus("spot-{spot.name()}") }
}

pub view Help() {
  if @shows_help {
    <dialog.Dialog aria-labelledby="keys-title" on.close={@shows_help = false}>
      <h2 id="keys-title">"Keyboard shortcuts"</h2>
      <shortcuts.Sheet commands={all_commands}/>
      <footer><button on.click={@shows_help = false}>"Close"</button></footer>
    </dialog.Dialog>
  }
}
