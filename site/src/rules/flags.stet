// Finds what the circle's rules object to.
import ./block { FabricId, Side }
import ./layout { Spot }
import ./quilt { Quilt }
import ./tiles { Meeting }

pub type Flag =
  | same_fabric(Meeting, FabricId)
  | same_maker(Meeting, Text)
  | edges_only(Text)
  // The quilt is full, and none of this maker's blocks is on it.
  | left_out(Text)

pub fn flags(quilt: Quilt, meetings: [Meeting]) -> List<Flag> {
  fabric_flags(quilt, meetings) + neighbor_flags(quilt, meetings) + maker_flags(quilt)
}

// Whether one of the block's edges is of this fabric, and has been turned to face this side.
spec fn shows(quilt: Quilt, spot: Spot, side: Side, fabric: FabricId) -> Bool {
  placed = quilt.layout.placed.get(spot) else return false
  any edge: Side {
    edge.after(placed.turn) == side and quilt.block(placed.block).outline.edges.at(edge) == fabric
  }
}

fn fabric_flags(quilt: Quilt, meetings: [Meeting]) -> List<Flag> {
  claim every meeting in meetings {
    every fabric: FabricId {
      result.has(:same_fabric(meeting, fabric))
        == (quilt.rules.fabrics_apart
          and (quilt.rules.across_strips or not meeting.has_strip_between)
          and shows(quilt, meeting.first, meeting.side, fabric)
          and shows(quilt, meeting.second, meeting.side.after(:half), fabric))
    }
  }

  if not quilt.rules.fabrics_apart { return [] }
  meetings.filter_map(meeting => {
    if meeting.has_strip_between and not quilt.rules.across_strips { return none }
    fabric = try edge_at(quilt, meeting.first, meeting.side)
    if edge_at(quilt, meeting.second, meeting.side.after(:half)) != fabric { return none }
    some(Flag.same_fabric(meeting, fabric))
  })
}

// The fabric on this side of a spot, as its block has been turned.
fn edge_at(quilt: Quilt, spot: Spot, side: Side) -> FabricId? {
  placed = try quilt.layout.placed.get(spot)
  quilt.block(placed.block).outline.turned(placed.turn).edges.at(side)
}

fn neighbor_flags(quilt: Quilt, meetings: [Meeting]) -> List<Flag> {
  if not quilt.rules.makers_apart { return [] }
  meetings.filter_map(meeting => {
    if meeting.is_at_corner() { return none }
    maker = (try quilt.block_at(meeting.first)).maker
    if (try quilt.block_at(meeting.second)).maker != maker { return none }
    some(Flag.same_maker(meeting, maker))
  })
}

spec fn has_block_on(quilt: Quilt, maker: Text) -> Bool {
  any _, placed in quilt.layout.placed { quilt.block(placed.block).maker == maker }
}

spec fn has_block_inside(quilt: Quilt, maker: Text) -> Bool {
  any spot, placed in quilt.layout.placed {
    quilt.block(placed.block).maker == maker
      and spot.row != 0
      and spot.column != 0
      and spot.row != quilt.layout.rows - 1
      and spot.column != quilt.layout.columns - 1
  }
}

fn maker_flags(quilt: Quilt) -> List<Flag> {
  claim every _, block in quilt.blocks {
    result.has(:edges_only(block.maker))
      == (quilt.rules.makers_inside
        and has_block_on(quilt, block.maker)
        and not has_block_inside(quilt, block.maker))
  }

  if not quilt.rules.makers_inside { return [] }
  quilt.makers().filter_map(maker => maker_flag(quilt, maker))
}

fn maker_flag(quilt: Quilt, maker: Text) -> Flag? {
  layout = quilt.layout
  if layout.placed.any(
    (spot, placed) => layout.is_inside(spot) and quilt.block(placed.block).maker == maker
  ) {
    return none
  }

  if quilt.is_on_quilt(maker) { return Flag.edges_only(maker) }
  if layout.is_full() { Flag.left_out(maker) } else { none }
}
