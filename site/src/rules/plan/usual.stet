// The usual block, whose size stands in for a spot that has none.
import ../block { Outline, standard_side }
import ../quilt { Quilt }
import ./pieces { Cut }
import ./promises { is_middle, lengths_along }

// What an empty spot starts from. It has the middle one of the placed blocks' widths, and of their
// heights, as they lie. An empty wall goes by the basket's blocks, upright.
internal fn usual_block(quilt: Quilt) -> Cut {
  spec twelve_and_a_half_inches = 100
  claim if quilt.blocks.is_empty() {
    result == Cut { width: twelve_and_a_half_inches, height: twelve_and_a_half_inches }
  } else {
    is_middle(result.width, lengths_along(:top, quilt))
      and is_middle(result.height, lengths_along(:left, quilt))
  }

  if quilt.blocks.is_empty() { return Cut { width: standard_side, height: standard_side } }
  outlines = if quilt.layout.placed.is_empty() {
    quilt.blocks.values().map(block => block.outline)
  } else {
    placed_outlines(quilt)
  }

  Cut {
    width: middle(outlines.map(outline => Int(outline.width))),
    height: middle(outlines.map(outline => Int(outline.height))),
  }
}

fn middle(lengths: [Int]) -> Int {
  require not lengths.is_empty()
  claim is_middle(result, lengths)

  lengths.sorted()[lengths.size / 2]
}

internal fn placed_outlines(quilt: Quilt) -> List<Outline> {
  quilt.layout.placed.values().map(placed => quilt.outline_of(placed))
}
