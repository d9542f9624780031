// The patches of each pattern, on a square of 120 units. Later patches cover earlier ones.
import ../rules/block { Block, FabricId, Pattern, Side }

pub const side = 120

// The parts of a block that each have a fabric.
pub table Part | label: Str {
  top          | "Top edge"
  right        | "Right edge"
  bottom       | "Bottom edge"
  left         | "Left edge"
  center       | "Center"
  accent       | "Accent"
}

pub data Patch { part: Part, corners: List<(Int, Int)> }

// These are in clockwise order.
const edges = [Part.top, :right, :bottom, :left]

pub fn fabric_of(block: Block, part: Part) -> FabricId {
  match part {
    :center => block.center
    :accent => block.accent
    else => block.outline.edges.at(Side.all[Int(part)])
  }
}

// Only an edge's own fabric ever reaches that edge, so the picture shows what the flags go by.
pub fn patches(pattern: Pattern) -> List<Patch> {
  wedges(0) + match pattern {
    :housetop => [square(:accent, 14)] + wedges(26) + [square(:accent, 38), square(:center, 47)]
    :log_cabin => log_cabin()
    :bricklayer => bricklayer()
    :hourglass => [
      Patch { part: :accent, corners: [(60, 22), (98, 60), (60, 98), (22, 60)] },
      square(:center, 41),
    ]
    :sawtooth_star =>
      all_round(:accent, [(34, 8), (60, 34), (86, 8), (86, 36), (34, 36)]) + [square(:center, 34)]
    :pine_burr => pine_burr()
    :pinwheel => [square(:center, 16)] + all_round(:accent, [(16, 16), (60, 16), (60, 60)])
    :nine_patch => nine_patch()
    :flying_geese => flying_geese()
    :bars => [square(:center, 15)] + List.filled_by(3, i => box(:accent, 28 + i * 26, 15, 13, 90))
  }
}

fn box(part: Part, x: Int, y: Int, width: Int, height: Int) -> Patch {
  Patch { part, corners: [(x, y), (x + width, y), (x + width, y + height), (x, y + height)] }
}

fn square(part: Part, inset: Int) -> Patch {
  box(part, inset, inset, side - 2 * inset, side - 2 * inset)
}

fn Patch.turned(self, quarters: Int) -> Patch {
  var corners = @corners
  for _ in 0..quarters { corners = corners.map(((x, y)) => (side - y, x)) }
  Patch { part: @part, corners }
}

fn all_round(part: Part, corners: List<(Int, Int)>) -> List<Patch> {
  List.filled_by(4, quarters => Patch { part, corners: copy corners }.turned(quarters))
}

// Four triangles that meet in the middle, each in its edge's fabric.
fn wedges(inset: Int) -> List<Patch> {
  List.filled_by(
    4,
    i => Patch {
      part: edges[i],
      corners: [(inset, inset), (side - inset, inset), (60, 60)],
    }.turned(i),
  )
}

fn log_cabin() -> List<Patch> {
  var logs = List<Patch>()
  for round in 1..=3 {
    inset = round * 12
    for i, edge in edges {
      part = if (round % 2 == 1) == (i < 2) { Part.accent } else { edge }
      logs.push(box(part, inset, inset, side - 2 * inset - 12, 12).turned(i))
    }
  }

  logs + [square(:center, 48)]
}

// Each step runs a little under the next, so that no gap shows between them.
fn bricklayer() -> List<Patch> {
  steps = List.filled_by(3, i => box(:accent, 12 + i * 12, 12 + i * 12, 96 - i * 24, 15))
  steps + steps.map(step => step.turned(2)) + [square(:center, 47)]
}

// Alabama's state quilt has rings of folded points.
fn pine_burr() -> List<Patch> {
  List.filled_by(5, ring => Patch {
    part: if ring % 2 == 0 { :accent } else { :center },
    corners: List.filled_by(24, i => {
      radius = F64(54 - ring * 10) * if (i + ring) % 2 == 0 { 1.0 } else { 0.76 }
      angle = F64(i * 15).to_radians()
      (nearest(60.0 + radius * angle.cos()), nearest(60.0 + radius * angle.sin()))
    }),
  })
}

fn nearest(at: F64) -> Int { at.round().to_int_clamped(0, side) }

fn nine_patch() -> List<Patch> {
  [square(:center, 15)]
    + List.filled_by(5, i => box(:accent, 15 + i * 2 % 3 * 30, 15 + i * 2 / 3 * 30, 30, 30))
}

fn flying_geese() -> List<Patch> {
  geese = List.filled_by(8, i => {
    (x, y) = (16 + i % 2 * 44, 16 + i / 2 * 22)
    Patch { part: :accent, corners: [(x, y + 22), (x + 22, y), (x + 44, y + 22)] }
  })

  [square(:center, 16)] + geese
}

// Gives a polygon's `points`. Each inner corner is nudged a little, in the block's own way, so that
// it looks pieced by hand.
pub fn Patch.points(self, seed: Int) -> Text {
  @corners
    .map(((x, y)) => {
      if x % side == 0 or y % side == 0 { return "{x},{y}" }
      noise = (x * 73 + y * 151 + seed % 97 * 37) * 31 % 49
      "{(F64(x) + F64(noise % 7 - 3) * 0.3).to_fixed(1)},{(F64(y) + F64(noise / 7 - 3) * 0.3).to_fixed(1)}"
    })
    .join(" ")
}

test "only the four edge fabrics reach a block's edge, each on its own side" (pattern: Pattern) {
  at_edge = patches(pattern)
    .filter(patch => patch.corners.any(((x, y)) => min(x, y) <= 0 or max(x, y) >= side))
  expect at_edge.map(patch => (patch.part, patch.points(1).split(' ').list()[..2].join(" "))) == [
    (:top, "0,0 120,0"), (:right, "120,0 120,120"), (:bottom, "120,120 0,120"),
    (:left, "0,120 0,0"),
  ]
}
