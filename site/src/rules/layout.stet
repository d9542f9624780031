// Which block lies where. Other files can change a layout only through the functions here.
import json { Json }
import ./block { BlockId, Turn }

pub const fewest_lines = 2
pub const most_lines = 8

// A number of rows or of columns.
pub type Lines = Int where fewest_lines <= it <= most_lines

pub data Spot { row: Int, column: Int }
pub data Placed { block: BlockId, turn: Turn = :upright, is_pinned: Bool = false }

pub type Layout {
  pub readonly rows: Lines,
  pub readonly columns: Lines,
  pub readonly placed: Map<Spot, Placed>,
}
  // Each block is used at most once.
  // allow(slow-guard): A quilt has at most 64 spots.
  claim every here, a in @placed {
    every there, b in @placed { here == there or a.block != b.block }
  }
  // No block lies off the quilt, where it would count as used without being sewn in.
  claim every spot, _ in @placed { 0 <= spot.row < @rows and 0 <= spot.column < @columns }

pub Layout is Json

pub fn Layout.new(rows: Lines, columns: Lines) -> Layout { Layout { rows, columns, placed: Map() } }

// Every block that's pinned in `before` is still pinned in `after`, where it was and the same way
// up.
pub spec fn keeps_pins(before: Layout, after: Layout) -> Bool {
  every spot, placed in before.placed { not placed.is_pinned or after.placed.get(spot) == placed }
}

// Nothing is pinned in `after` that wasn't in `before`.
pub spec fn adds_no_pins(before: Layout, after: Layout) -> Bool {
  every spot, placed in after.placed { not placed.is_pinned or before.is_pinned(spot) }
}

// Every block that's on the quilt in `before` is somewhere on it in `after`.
pub spec fn keeps_blocks(before: Layout, after: Layout) -> Bool {
  every _, placed in before.placed {
    any _, other in after.placed { other.block == placed.block }
  }
}

// The two are the same size, and differ on no spots but these.
spec fn differs_only_at(before: Layout, after: Layout, a: Spot, b: Spot) -> Bool {
  is_same_size(before, after) and every spot: Spot {
    spot == a or spot == b or after.placed.get(spot) == before.placed.get(spot)
  }
}

pub spec fn is_same_size(before: Layout, after: Layout) -> Bool {
  after.rows == before.rows and after.columns == before.columns
}

pub fn Layout.has(self, spot: Spot) -> Bool {
  0 <= spot.row < @rows and 0 <= spot.column < @columns
}

pub fn Layout.is_inside(self, spot: Spot) -> Bool {
  0 < spot.row < @rows - 1 and 0 < spot.column < @columns - 1
}

pub fn Layout.is_pinned(self, spot: Spot) -> Bool { @placed.get(spot)?.is_pinned else false }

pub fn Layout.is_full(self) -> Bool { @placed.size == @rows * @columns }

// These are in reading order.
pub fn Layout.spots(self) -> List<Spot> {
  claim every spot: Spot { result.has(spot) == @has(spot) }

  spots = List.filled_by(@rows * @columns, i => Spot { row: i / @columns, column: i % @columns })
  prove every spot: Spot {
    not @has(spot) or spots[spot.row * @columns + spot.column] == spot
  }

  spots
}

pub fn Layout.empty_spots(self) -> List<Spot> { @spots().filter(spot => not @placed.has(spot)) }

pub fn Layout.spot_of(self, block: BlockId) -> Spot? {
  claim if result is some(spot) { @placed.get(spot)?.block == block }
  claim if result is none {
    every _, placed in @placed { placed.block != block }
  }

  for spot, placed in @placed {
    if placed.block == block { return spot }
  }

  none
}

// A block that's in the basket is upright.
pub fn Layout.turn_of(self, block: BlockId) -> Turn {
  @placed.get(@spot_of(block) else return :upright)?.turn else :upright
}

// Lays a block on a spot. If it was already on the quilt, it trades places with whatever is there,
// and otherwise that goes back to the basket. Returns false if a pin or the quilt's edge is in the
// way.
pub fn Layout.place(edit self, block: BlockId, spot: Spot) -> ignorable Bool {
  claim keeps_pins(old self, self)
  claim if not (old @placed).has(spot) { keeps_blocks(old self, self) }
  claim if result { @placed.get(spot)?.block == block } else { identical(self, old self) }

  // Only a pin or the quilt's edge can refuse it, and one from the basket comes in upright.
  spec from = old @spot_of(block) else spot
  claim result == old (@has(spot) and not @is_pinned(spot) and not @is_pinned(from))
  claim differs_only_at(old self, self, from, spot)
  claim if result and old @spot_of(block) is none { @placed.get(spot) == Placed { block } }
  claim if result and old @spot_of(block) is not none {
    @placed.get(spot) == (old @placed).get(from) and @placed.get(from) == (old @placed).get(spot)
  }

  if @spot_of(block) is some(here) { return @swap(here, spot) }
  if not @has(spot) or @is_pinned(spot) { return false }
  @placed[spot] = Placed { block }
  true
}

// Either spot may be empty.
pub fn Layout.swap(edit self, a: Spot, b: Spot) -> ignorable Bool {
  claim keeps_pins(old self, self) and keeps_blocks(old self, self)
  claim result == old (@has(a) and @has(b) and not @is_pinned(a) and not @is_pinned(b))
  claim if not result { identical(self, old self) }
  claim if result {
    @placed.get(a) == (old @placed).get(b) and @placed.get(b) == (old @placed).get(a)
  }

  claim differs_only_at(old self, self, a, b)

  if not @has(a) or not @has(b) or @is_pinned(a) or @is_pinned(b) { return false }
  if a == b { return true }
  (from_a, from_b) = (@placed.swap_remove(a), @placed.swap_remove(b))
  if from_a is some(placed) { @placed[b] = placed }
  if from_b is some(placed) { @placed[a] = placed }
  true
}

pub fn Layout.turn(edit self, spot: Spot, turn: Turn) {
  claim keeps_pins(old self, self) and keeps_blocks(old self, self)
  claim differs_only_at(old self, self, spot, spot)
  claim @placed.has(spot) == (old @placed).has(spot)

  // A block that isn't pinned goes round by just that many quarters.
  claim if (old @placed).get(spot) is some(before) and not before.is_pinned {
    @placed.get(spot) is some(after)
      and after == Placed { ..before, turn: after.turn }
      and after.turn.quarters == (before.turn.quarters + turn.quarters) % 4
  }

  if edit @placed.get(spot) is some(placed) and not placed.is_pinned {
    placed.turn = placed.turn.then(turn)
  }
}

pub fn Layout.toggle_pin(edit self, spot: Spot) {
  claim differs_only_at(old self, self, spot, spot)
  claim @placed.get(spot)
    == (old @placed).get(spot).map(it => Placed { ..it, is_pinned: not it.is_pinned })

  if edit @placed.get(spot) is some(placed) { placed.is_pinned = not placed.is_pinned }
}

// Takes a block off the quilt, even if it's pinned.
pub fn Layout.remove(edit self, block: BlockId) {
  claim every _, placed in @placed { placed.block != block }
  claim if old @spot_of(block) is some(spot) {
    differs_only_at(old self, self, spot, spot) and not @placed.has(spot)
  } else {
    self == old self
  }

  @placed.retain((_, placed) => placed.block != block)
}

// Sends a block back to the basket, unless it's pinned.
pub fn Layout.take_off(edit self, block: BlockId) {
  claim keeps_pins(old self, self)
  claim if old @spot_of(block) is some(spot) {
    differs_only_at(old self, self, spot, spot) and @placed.has(spot) == old @is_pinned(spot)
  } else {
    self == old self
  }

  if @spot_of(block) is some(spot) and not @is_pinned(spot) { @remove(block) }
}

pub fn Layout.clear_unpinned(edit self) {
  claim keeps_pins(old self, self) and is_same_size(old self, self)
  claim every spot, _ in @placed { (old self).is_pinned(spot) }

  @placed.retain((_, placed) => placed.is_pinned)
}

// Blocks that no longer fit go back to the basket. Returns false if one of them is pinned.
pub fn Layout.resize(edit self, rows: Lines, columns: Lines) -> ignorable Bool {
  claim keeps_pins(old self, self)
  claim result == every spot, placed in old @placed {
    not placed.is_pinned or (spot.row < rows and spot.column < columns)
  }

  claim if result { @rows == rows and @columns == columns } else { identical(self, old self) }
  claim every spot: Spot {
    not @has(spot) or @placed.get(spot) == (old @placed).get(spot)
  }

  if @placed.any(
    (spot, placed) => placed.is_pinned and (spot.row >= rows or spot.column >= columns)
  ) {
    return false
  }

  @placed.retain((spot, _) => spot.row < rows and spot.column < columns)
  (@rows, @columns) = (rows, columns)
  true
}

// Names a spot as the page does, with a letter for its row and a number for its column.
pub fn Spot.name(self) -> Text { "{row_name(@row)}{@column + 1}" }

pub fn row_name(row: Int) -> Text { "{Char(u8(65 + row))}" }
