// Finds what the circle's rules object to.
import ./block { FabricId, Side }
import ./layout { Spot }
import ./quilt { Quilt }
import ./tiles { Meeting }

pub type Flag =
  | same_fabric(Meeting, FabricId)
  | same_maker(Meeting, Text)
  | edges_only(Text)
  // The quilt is full, and none of this maker's blocks is on it.
  | left_out(Text)

pub fn flags(quilt: Quilt, meetings: [Meeting]) -> List<Flag> {
  // The list has each flag that the rules call for, and no other.
  claim every flag: Flag { result.has(flag) == is_called_for(flag, quilt, meetings) }

  // No fabric runs from one block into the next without a flag, whatever a strip may excuse.
  claim every meeting in meetings {
    every fabric: FabricId {
      if quilt.rules.fabrics_apart and runs_unbroken(quilt, meeting, fabric) {
        result.has(:same_fabric(meeting, fabric))
      }
    }
  }

  fabric_flags(quilt, meetings) + neighbor_flags(quilt, meetings) + maker_flags(quilt)
}

// The circle's rules.
spec fn is_called_for(flag: Flag, quilt: Quilt, meetings: [Meeting]) -> Bool {
  rules = quilt.rules
  match flag {
    :same_fabric(meeting, fabric) => rules.fabrics_apart
      and meetings.has(meeting)
      and not (meeting.has_strip_between and quilt.filler != fabric and not rules.across_strips)
      and shows(quilt, meeting.first, meeting.side, fabric)
      and shows(quilt, meeting.second, meeting.side.after(:half), fabric)
    :same_maker(meeting, maker) => rules.makers_apart
      and meetings.has(meeting)
      and meeting.along.width + meeting.along.height >= 2 * 8
      and is_by(quilt, meeting.first, maker)
      and is_by(quilt, meeting.second, maker)
    :edges_only(maker) =>
      rules.makers_inside and has_block_on(quilt, maker) and not has_block_inside(quilt, maker)
    :left_out(maker) => rules.makers_inside
      and quilt.layout.placed.size == quilt.layout.rows * quilt.layout.columns
      and (any _, block in quilt.blocks { block.maker == maker })
      and not has_block_on(quilt, maker)
  }
}

// Whether every piece that's sewn together here is of this fabric.
spec fn runs_unbroken(quilt: Quilt, meeting: Meeting, fabric: FabricId) -> Bool {
  shows(quilt, meeting.first, meeting.side, fabric)
    and (if meeting.has_strip_between { quilt.filler == fabric } else { true })
    and shows(quilt, meeting.second, meeting.side.after(:half), fabric)
}

// Whether one of the block's edges is of this fabric, and has been turned to face this side.
spec fn shows(quilt: Quilt, spot: Spot, side: Side, fabric: FabricId) -> Bool {
  placed = quilt.layout.placed.get(spot) else return false
  any edge: Side {
    edge.after(placed.turn) == side and quilt.block(placed.block).outline.edges.at(edge) == fabric
  }
}

spec fn is_by(quilt: Quilt, spot: Spot, maker: Text) -> Bool {
  quilt.layout.placed.get(spot) is some(placed) and quilt.block(placed.block).maker == maker
}

spec fn has_block_on(quilt: Quilt, maker: Text) -> Bool {
  any _, placed in quilt.layout.placed { quilt.block(placed.block).maker == maker }
}

spec fn has_block_inside(quilt: Quilt, maker: Text) -> Bool {
  any spot, placed in quilt.layout.placed {
    quilt.block(placed.block).maker == maker
      and spot.row != 0
      and spot.column != 0
      and spot.row != quilt.layout.rows - 1
      and spot.column != quilt.layout.columns - 1
  }
}

fn fabric_flags(quilt: Quilt, meetings: [Meeting]) -> List<Flag> {
  claim every flag: Flag {
    result.has(flag) == (flag is :same_fabric(_, _) and is_called_for(flag, quilt, meetings))
  }

  if not quilt.rules.fabrics_apart { return [] }
  meetings.filter_map(meeting => {
    fabric = try edge_at(quilt, meeting.first, meeting.side)
    is_parted = meeting.has_strip_between and fabric != quilt.filler
    if is_parted and not quilt.rules.across_strips { return none }
    if edge_at(quilt, meeting.second, meeting.side.after(:half)) != fabric { return none }
    some(Flag.same_fabric(meeting, fabric))
  })
}

// The fabric on this side of a spot, as its block has been turned.
fn edge_at(quilt: Quilt, spot: Spot, side: Side) -> FabricId? {
  quilt.outline_of(try quilt.layout.placed.get(spot)).edges.at(side)
}

fn neighbor_flags(quilt: Quilt, meetings: [Meeting]) -> List<Flag> {
  claim every flag: Flag {
    result.has(flag) == (flag is :same_maker(_, _) and is_called_for(flag, quilt, meetings))
  }

  if not quilt.rules.makers_apart { return [] }
  meetings.filter_map(meeting => {
    if meeting.is_at_corner() { return none }
    maker = (try quilt.block_at(meeting.first)).maker
    if (try quilt.block_at(meeting.second)).maker != maker { return none }
    some(Flag.same_maker(meeting, maker))
  })
}

fn maker_flags(quilt: Quilt) -> List<Flag> {
  claim every flag: Flag {
    result.has(flag) == (flag is :edges_only(_) | :left_out(_) and is_called_for(flag, quilt, []))
  }

  if not quilt.rules.makers_inside { return [] }
  quilt.makers().filter_map(maker => maker_flag(quilt, maker))
}

fn maker_flag(quilt: Quilt, maker: Text) -> Flag? {
  layout = quilt.layout
  if layout.placed.any(
    (spot, placed) => layout.is_inside(spot) and quilt.block(placed.block).maker == maker
  ) {
    return none
  }

  if quilt.is_on_quilt(maker) { return Flag.edges_only(maker) }
  if layout.is_full() { Flag.left_out(maker) } else { none }
}
