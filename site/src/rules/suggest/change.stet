// One change that the search tries, and how it's taken back.
import ../block { Turn }
import ../layout { Spot }
import ../quilt { Quilt }
import ./exchange { Exchange, exchange_respects, exchanged }
import ./moves { Swap, turn_unless_marked }
import ./promises { keeps_promises, respects }

internal type Change = turn(Spot, Turn) | swap(Swap) | exchange(Exchange)

// A pin refuses a turn or a swap by itself, so only an exchange has to be chosen with care.
internal spec fn Change.is_allowed(self, start: Quilt, quilt: Quilt) -> Bool {
  if self is :exchange(exchange) { exchange.is_allowed(start, quilt) }
}

// Returns the change that takes this one back.
internal fn Change.make(self, edit quilt: Quilt) -> ignorable Change {
  claim every start: Quilt {
    if keeps_promises(start, old quilt) and @is_allowed(start, old quilt) {
      keeps_promises(start, quilt) and result.is_allowed(start, quilt)
    }
  }

  match self {
    :turn(spot, turn) => {
      turn_unless_marked(edit quilt, spot, turn)
      :turn(spot, turn.undone())
    }
    :swap(swap) => {
      swap.make(edit quilt)
      :swap(swap.undone())
    }
    :exchange(exchange) => {
      undo = exchange.undone(quilt)
      spec before = quilt
      quilt = exchanged(quilt, exchange)
      prove every start: Quilt {
        if keeps_promises(start, before) and exchange.is_allowed(start, before) {
          respects(start, quilt)
        }
      } by {
        if keeps_promises(start, before) and exchange.is_allowed(start, before) {
          exchange_respects(start, before, exchange)
        }
      }

      :exchange(undo)
    }
  }
}
