// A donated block, and what happens to it when it's turned.
import json { Json }
import ./fabric { Fabric }

pub const shortest_side = 3 * 8
pub const longest_side = 36 * 8

// The commonest block is cut 12½" square, to finish at a foot. It stands in where no size is known.
pub const standard_side = 12 * 8 + 4

// A block's side as it's measured, from raw edge to raw edge, in eighths of an inch.
pub type Length = Int where shortest_side <= it <= longest_side
pub type BlockId = Int where 1 <= it
pub type FabricId = Int where 1 <= it

// These are in clockwise order.
pub type Side = top | right | bottom | left

pub table Turn | quarters: Int | label: Str {
  upright      | 0             | "upright"
  right        | 1             | "turned a quarter right"
  half         | 2             | "turned upside down"
  left         | 3             | "turned a quarter left"
}

pub table Pattern | label: Str {
  housetop        | "Housetop"
  log_cabin       | "Log Cabin"
  bricklayer      | "Bricklayer"
  hourglass       | "Hourglass"
  sawtooth_star   | "Sawtooth Star"
  pine_burr       | "Pine Burr"
  pinwheel        | "Pinwheel"
  nine_patch      | "Nine Patch"
  flying_geese    | "Flying Geese"
  bars            | "Bars"
}

pub data Edges { top: FabricId, right: FabricId, bottom: FabricId, left: FabricId }

// All that a block's neighbors can tell about it.
pub data Outline { width: Length, height: Length, edges: Edges }

pub data Block {
  key id: BlockId,
  maker: Text,
  pattern: Pattern,
  outline: Outline,
  center: FabricId,
  accent: FabricId,
  // The mark for a signature or a picture, which shouldn't end up on its head.
  keeps_upright: Bool = false,
}

pub Block is Json

// Where this side ends up, once the block has been turned.
pub fn Side.after(self, turn: Turn) -> Side { Side.all[(Int(self) + turn.quarters) % 4] }

pub fn Turn.then(self, next: Turn) -> Turn { Turn.all[(@quarters + next.quarters) % 4] }

pub fn Turn.undone(self) -> Turn { Turn.all[(4 - @quarters) % 4] }

pub fn Edges.at(self, side: Side) -> FabricId {
  match side {
    :top => @top
    :right => @right
    :bottom => @bottom
    :left => @left
  }
}

pub fn Outline.length_of(self, side: Side) -> Length {
  if side is :top | :bottom { @width } else { @height }
}

pub fn Outline.turned(self, turn: Turn) -> Outline {
  // Each edge takes both its fabric and its length to its new side.
  claim every side: Side { result.edges.at(side.after(turn)) == @edges.at(side) }
  claim every side: Side { result.length_of(side.after(turn)) == @length_of(side) }

  Edges { top, right, bottom, left } = @edges
  edges = match turn {
    :upright => @edges
    :right => Edges { top: left, right: top, bottom: right, left: bottom }
    :half => Edges { top: bottom, right: left, bottom: top, left: right }
    :left => Edges { top: right, right: bottom, bottom: left, left: top }
  }

  if turn is :right | :left { return Outline { width: @height, height: @width, edges } }
  Outline { width: @width, height: @height, edges }
}

// However many turns a block is given, only their sum matters, so four quarters bring it back.
pub proof fn turns_add_up(outline: Outline, first: Turn, second: Turn) {
  claim outline.turned(first).turned(second) == outline.turned(first.then(second))
  claim outline.turned(:right).turned(:left) == outline
  claim outline.turned(:right).turned(:right).turned(:right).turned(:right) == outline
  claim outline.turned(:right).edges.right == outline.edges.top
}

pub fn Block.uses(self, fabric: FabricId) -> Bool {
  Edges { top, right, bottom, left } = @outline.edges
  [top, right, bottom, left, @center, @accent].has(fabric)
}

pub fn Block.is_made_of(self, fabrics: Map<FabricId, Fabric>) -> Bool {
  Edges { top, right, bottom, left } = @outline.edges
  fabrics.has(top)
    and fabrics.has(right)
    and fabrics.has(bottom)
    and fabrics.has(left)
    and fabrics.has(@center)
    and fabrics.has(@accent)
}

// The number is the one that's pinned to the real block, as in "#4 Housetop".
pub fn Block.title(self) -> Text { "#{@id} {@pattern.label}" }

test "a quarter turn right takes the top edge to the right, and swaps width and height" {
  outline = Outline {
    width: 100,
    height: 97,
    edges: Edges { top: 1, right: 2, bottom: 3, left: 4 },
  }

  expect outline.turned(:right)
    == Outline { width: 97, height: 100, edges: Edges { top: 4, right: 1, bottom: 2, left: 3 } }
  expect outline.turned(:half)
    == Outline { width: 100, height: 97, edges: Edges { top: 3, right: 4, bottom: 1, left: 2 } }
}
