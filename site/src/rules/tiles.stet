// Where each piece lies in the finished top, and which blocks meet. The drawing and the flags both
// come from here, so they agree.
import ./block { BlockId, Side }
import ./layout { Placed, Spot }
import ./margins { Margins }
import ./plan/pieces { Cut, Row, Unit, finished }
import ./plan/plan { Plan }
import ./quilt { Sewing }

// This is measured from the top left corner of the finished top.
pub data Area { x: Int, y: Int, width: Int, height: Int }

pub data Tile {
  key spot: Spot,
  placed: Placed?,
  area: Area,
  below: Area?,
  beside: Area?,
  frame: Margins?,
}

// Two blocks that face each other. `side` is the first one's, and is its right or its bottom.
// `along` is the stretch of the second one's edge that they share, so it has no thickness. With
// frames, it's on the seam between the two frames.
pub data Meeting { first: Spot, second: Spot, side: Side, along: Area, has_strip_between: Bool }

pub fn Area.right(self) -> Int { @x + @width }
pub fn Area.bottom(self) -> Int { @y + @height }

fn Area.with_margins(self, margins: Margins) -> Area {
  Area {
    x: @x - margins.left,
    y: @y - margins.top,
    width: @width + margins.across(),
    height: @height + margins.down(),
  }
}

// The top and the bottom run past the sides, since they're sewn on after them.
fn Area.strips_round(self, margins: Margins) -> List<Area> {
  outer = @with_margins(margins)
  strips = [
    Area { ..self, x: outer.x, width: margins.left },
    Area { ..self, x: @right(), width: margins.right },
    Area { ..outer, height: margins.top },
    Area { ..outer, y: @bottom(), height: margins.bottom },
  ]
  strips.filter(strip => strip.width > 0 and strip.height > 0)
}

// The block or the patch, with its frame if it has one.
pub fn Tile.framed_area(self) -> Area { @area.with_margins(@frame else return @area) }

// Every strip of filler that's sewn to this block.
pub fn Tile.strips(self) -> List<Area> {
  if @frame is some(frame) { return @area.strips_round(frame) }
  [@below, @beside].filter_map(strip => strip)
}

pub fn Meeting.length(self) -> Int { @along.width + @along.height }

// Blocks that share less than two inches look like diagonal neighbors.
pub fn Meeting.is_at_corner(self) -> Bool { @length() < 2 * 8 }

// These are in reading order.
pub fn tiles(plan: Plan) -> List<Tile> {
  var laid = List<Tile>(), y = plan.border.top
  for r, row in plan.rows {
    var x = plan.border.left
    for column, unit in row.units {
      laid.push(tile(Spot { row: r, column }, unit, x, y, plan.sewing))
      x += unit.finished_width(plan.sewing)
    }

    y += row.height
  }

  laid
}

// Where the joined rows lie, inside the border.
pub fn field(plan: Plan) -> Area {
  Area { x: plan.border.left, y: plan.border.top, width: plan.width, height: plan.height() }
}

pub fn border_strips(plan: Plan) -> List<Area> { field(plan).strips_round(plan.border) }

fn tile(spot: Spot, unit: Unit, x: Int, y: Int, sewing: Sewing) -> Tile {
  area = sewn_at(unit.size, x + (unit.frame?.left else 0), y + (unit.frame?.top else 0), sewing)
  Tile {
    spot,
    placed: unit.placed,
    area,
    below: unit.below.map(strip => sewn_at(strip, x, area.bottom(), sewing)),
    beside: unit.beside.map(strip => sewn_at(strip, area.right(), y, sewing)),
    frame: unit.frame,
  }
}

fn sewn_at(cut: Cut, x: Int, y: Int, sewing: Sewing) -> Area {
  Area { x, y, width: finished(cut.width, sewing), height: finished(cut.height, sewing) }
}

// Uneven blocks don't line up in columns, so a block may lie over parts of several in the next row.
pub fn meetings(laid: [Tile]) -> List<Meeting> {
  var found = List<Meeting>()
  for i, first in laid {
    if first.placed is none { continue }
    for second in laid[i + 1..] {
      if second.spot.row > first.spot.row + 1 { break }
      if second.placed is not none and meeting(first, second) is some(met) { found.push(met) }
    }
  }

  found
}

fn meeting(first: Tile, second: Tile) -> Meeting? {
  (a, b) = (first.area, second.area)
  if first.spot.row == second.spot.row {
    if second.spot.column != first.spot.column + 1 { return none }
    y = max(a.y, b.y)
    along = Area { x: second.framed_area().x, y, width: 0, height: min(a.bottom(), b.bottom()) - y }
    return Meeting {
      first: first.spot,
      second: second.spot,
      side: :right,
      along,
      has_strip_between: first.beside is not none or first.frame is not none,
    }
  }

  (from, to) = (max(a.x, b.x), min(a.right(), b.right()))
  if from >= to { return none }
  along = Area { x: from, y: second.framed_area().y, width: to - from, height: 0 }
  Meeting {
    first: first.spot,
    second: second.spot,
    side: :bottom,
    along,
    has_strip_between: first.below is not none or first.frame is not none,
  }
}
