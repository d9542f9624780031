import ./block { Block, BlockId, Edges, FabricId, Length, Outline, Turn }
import ./border { Fit, Goal, QuiltSide }
import ./fabric { Color, Fabric }
import ./layout { Lines }
import ./plan/plan { plan }
import ./quilt { FrameWidth, Quilt, Rules, Sewing }

const gray = Color { red: 128, green: 128, blue: 128 }

// Fabric 1 is the filler, and fabrics 2 to 9 are named by their colors.
pub fn empty_quilt(rows: Lines, columns: Lines) -> Quilt {
  var quilt = Quilt("Test", Fabric { name: "Muslin", color: gray })
  for name in ["Red", "Blue", "Green", "Gold", "Pink", "Brown", "Plum", "Teal"] {
    quilt.add_fabric(Fabric { name, color: gray })
  }

  quilt.resize(rows, columns)
  quilt
}

// The edges are given clockwise from the top.
pub fn block_by(
  maker: Str,
  width: Length = 100,
  height: Length = 100,
  edges: [FabricId] = [2, 2, 2, 2],
) -> Block {
  outline = Outline {
    width,
    height,
    edges: Edges { top: edges[0], right: edges[1], bottom: edges[2], left: edges[3] },
  }

  Block { id: 1, maker, pattern: :housetop, outline, center: 2, accent: 3 }
}

// The blocks are numbered from 1, and laid in reading order for as long as there's room.
pub fn quilt_of(rows: Lines, columns: Lines, blocks: [Block]) -> Quilt {
  var quilt = empty_quilt(rows, columns)
  for block in blocks {
    id = quilt.add_block(block) else panic("the block has an unknown fabric")
    if quilt.layout.empty_spots().first() is some(spot) { quilt.place(id, spot) }
  }

  quilt
}

pub const circle: List<Text> = ["Ann", "Bea", "Cora", "Dot", "Eva", "Fay", "Gail", "Hope", "Ida"]

const squares: List<(Length, Length)> = List.filled(4, (100, 100))

// Two rows of two, by four makers, with one fabric all round each block. Nobody is owed an inside
// spot, and the other switches are on.
pub fn four_solids(fabrics: [FabricId], sizes: [(Length, Length)] = squares) -> Quilt {
  blocks = List.filled_by(4, i => {
    (width, height) = sizes[i]
    block_by(circle[i], width: width, height: height, edges: List.filled(4, fabrics[i]))
  })

  var quilt = quilt_of(2, 2, blocks)
  quilt.rules.makers_inside = false
  quilt
}

// A2 has the given size, so that the quilt needs a strip, and a strip may excuse a match.
pub fn uneven_solids(fabrics: [FabricId], width: Length = 100, height: Length = 100) -> Quilt {
  var quilt = four_solids(fabrics, sizes: [(100, 100), (width, height), (100, 100), (100, 100)])
  quilt.rules.across_strips = false
  quilt
}

// Two rows of two with 1" frames, which finish at 28" × 29". Each block has its own maker and
// fabric.
//
//     #1 12½ × 12½    #2 12 × 12½
//     #3 12⅜ × 12¼    #4 12½ × 13
pub fn framed_quilt(fabrics: [FabricId] = [2, 3, 4, 5]) -> Quilt {
  with_frames(four_solids(fabrics, sizes: [(100, 100), (96, 100), (99, 98), (100, 104)]), 2)
}

pub fn with_marks(take quilt: Quilt, ids: [BlockId]) -> Quilt {
  for id in ids {
    quilt.update_block(Block { ..quilt.block(id), keeps_upright: true })
  }

  quilt
}

pub type HalfInches = Int where 1 <= it <= 4

pub fn with_frames(take quilt: Quilt, width: HalfInches) -> Quilt {
  quilt.frames = FrameWidth(4 * width)
  quilt
}

pub fn with_border(take quilt: Quilt, fit: Fit) -> Quilt {
  quilt.choose_border(fit)
  quilt
}

pub fn brought_to(quilt: Quilt, width: QuiltSide, height: QuiltSide) -> Quilt {
  with_border(quilt, :to_size(Goal { width, height }))
}

// Blocks of 12½" × 14½", with red top and bottom edges. Each has its own maker.
pub fn tall_blocks(rows: Lines, columns: Lines) -> Quilt {
  blocks = List.filled_by(rows * columns, i => block_by("Maker {i}", height: 116, edges: [
    2,
    3 + i % 7,
    2,
    3 + i % 7,
  ]))
  var quilt = quilt_of(rows, columns, blocks)
  quilt.rules.makers_inside = false
  quilt
}

// How much more than its blocks make a quilt is to measure. Most of these are near misses.
pub type Spare = Int where -1 <= it <= 20

pub fn with_spare(quilt: Quilt, across: Spare, down: Spare) -> Quilt {
  top = plan(quilt)
  brought_to(quilt, (top.width + across).clamp(96, 1152), (top.height() + down).clamp(96, 1152))
}

// These are narrow, so that generated quilts have matches and near misses.
pub type SmallSide = Int where 24 <= it <= 44
pub type FewFabrics = Int where 2 <= it <= 4
pub type FewLines = Int where 2 <= it <= 4
pub type Someone = ruth | odessa | pearl | june

// Where a block goes, as the blocks are laid in reading order.
pub type Lie = next_spot | after_a_gap | in_the_basket

pub data Recipe {
  maker: Someone,
  width: SmallSide,
  height: SmallSide,
  edges: (FewFabrics, FewFabrics, FewFabrics, FewFabrics),
  turn: Turn,
  is_pinned: Bool,
  lie: Lie,
}

// A small quilt, with any makers, fabrics, turns, pins and gaps. A packed one ignores its blocks'
// `lie`, so that plenty of generated quilts are full.
pub data AnyLayout {
  rows: FewLines,
  columns: FewLines,
  recipes: List<Recipe>,
  is_packed: Bool,
  sewing: Sewing,
  rules: Rules,
}

pub fn AnyLayout.quilt(self) -> Quilt {
  var quilt = empty_quilt(@rows, @columns), next = 0
  (quilt.sewing, quilt.rules) = (@sewing, @rules)
  for recipe in @recipes {
    id = quilt.add_block(recipe.block()) else panic("the block has an unknown fabric")
    match if @is_packed { Lie.next_spot } else { recipe.lie } {
      :next_spot => {}
      :after_a_gap => next += 1
      :in_the_basket => continue
    }

    spot = quilt.layout.spots().get(next) else continue
    next += 1
    quilt.place(id, spot)
    quilt.turn(spot, recipe.turn)
    if recipe.is_pinned { quilt.toggle_pin(spot) }
  }

  quilt
}

fn Recipe.block(self) -> Block {
  (top, right, bottom, left) = @edges
  block_by(@maker.name, width: @width, height: @height, edges: [top, right, bottom, left])
}

// A quilt of any size that the page takes. The sizes are repeated until every spot has had one, and
// none leaves a spot empty.
pub data AnySize { rows: Lines, columns: Lines, sizes: List<(Length, Length)?>, sewing: Sewing }

pub fn AnySize.quilt(self) -> Quilt {
  var quilt = empty_quilt(@rows, @columns)
  quilt.sewing = @sewing
  if @sizes.is_empty() { return quilt }
  for i, spot in quilt.layout.spots() {
    (width, height) = @sizes[i % @sizes.size] else continue
    id = quilt.add_block(block_by("Ruth", width: width, height: height)) else panic("refused")
    quilt.place(id, spot)
  }

  quilt
}
