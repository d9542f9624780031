import ../helpers { AnyLayout, block_by, quilt_of, with_marks }
import ./searching { marked }

test "a turn or a swap can be taken back" (
  drawn: AnyLayout,
  turn_here: Turn,
  turn_there: Turn,
  is_one_spot: Bool,
  marks: List<Bool>,
) {
  var quilt = marked(drawn.quilt(), marks)
  for spot in quilt.layout.spots() {
    if quilt.layout.is_pinned(spot) { quilt.toggle_pin(spot) }
  }

  before = copy quilt
  (here, there) = (Spot { row: 0, column: 0 }, Spot { row: 0, column: 1 })
  change = if is_one_spot {
    Change.turn(here, turn_here)
  } else {
    Change.swap(Swap { here, there, turn_here, turn_there })
  }

  change.make(edit quilt).make(edit quilt)
  expect quilt == before
}

test "an exchange can be taken back" {
  spot = Spot { row: 0, column: 1 }
  var quilt = with_marks(quilt_of(2, 2, List.filled(6, block_by("Ruth"))), [6])
  quilt.turn(spot, each(Turn.all))
  (before, block) = (copy quilt, each(5, 6))
  undo = Change.exchange(Exchange { spot, block, turn: each(Turn.all) }).make(edit quilt)
  expect quilt.layout.spot_of(block) == spot and quilt.marked_but_turned().is_empty()
  undo.make(edit quilt)
  expect quilt == before
}
