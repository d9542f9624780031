// Everything that's saved about one quilt.
import json { Json }
import unicode
import ./block { Block, BlockId, FabricId, Outline, Turn }
import ./border { Border, Fit, Goal }
import ./fabric { Fabric }
import ./layout { Layout, Lines, Placed, Spot }

// What the circle has agreed to watch for. Each can be switched off.
pub data Rules {
  fabrics_apart: Bool = true,
  // Whether two edges still count as touching when a strip of another fabric runs between them.
  across_strips: Bool = true,
  makers_inside: Bool = true,
  makers_apart: Bool = true,
}

pub type Seam = Int where 1 <= it <= 4
pub type StripWidth = Int where 1 <= it <= 8

// `narrowest_strip` is the least that a strip may show once it's sewn in. Both are in eighths.
pub data Sewing { seam: Seam = 2, narrowest_strip: StripWidth = 4 }

// The least that a block's frame shows, in eighths, or 0 for no frames.
pub type FrameWidth = Int where 0 <= it <= 16 and it % 4 == 0

pub type Quilt {
  pub title: Text,
  pub rules: Rules,
  pub sewing: Sewing,
  pub frames: FrameWidth = 0,
  pub readonly layout: Layout,
  pub readonly blocks: Map<BlockId, Block>,
  pub readonly fabrics: Map<FabricId, Fabric>,
  pub readonly filler: FabricId,
  pub readonly border: Border? = none,
  // A deleted block's number isn't used again, since it may still be pinned to the real block.
  pub readonly next_block: BlockId,
  pub readonly next_fabric: FabricId,
}
  // Nothing refers to a block or a fabric that's gone.
  claim every _, placed in @layout.placed { @blocks.has(placed.block) }
  claim every id, block in @blocks { block.id == id and id < @next_block }
  claim every _, block in @blocks { block.is_made_of(@fabrics) }
  claim @fabrics.has(@filler)
  claim if @border is some(it) { @fabrics.has(it.fabric) }
  claim every id, _ in @fabrics { id < @next_fabric }

pub Quilt is Json

// The filler becomes fabric 1.
pub fn Quilt.new(title: Str, filler: Fabric) -> Quilt {
  var fabrics = Map<FabricId, Fabric>()
  fabrics[1] = filler
  Quilt {
    title,
    rules: Rules {},
    sewing: Sewing {},
    layout: Layout(4, 5),
    blocks: Map(),
    fabrics,
    filler: 1,
    next_block: 1,
    next_fabric: 2,
  }
}

// The title, the switches, the sewing, the blocks, the fabrics and the filler are all the same, as
// is any field that's added later.
pub spec fn differs_only_in_layout(before: Quilt, after: Quilt) -> Bool {
  identical(after, Quilt { ..before, layout: after.layout })
}

pub fn Quilt.has_frames(self) -> Bool { @frames > 0 }

pub fn Quilt.block(self, id: BlockId) -> read Block { @blocks.get(id) else panic("no such block") }

pub fn Quilt.fabric(self, id: FabricId) -> read Fabric {
  @fabrics.get(id) else panic("no such fabric")
}

pub fn Quilt.block_at(self, spot: Spot) -> read Block? {
  @block((try @layout.placed.get(spot)).block)
}

// A placed block's outline as it lies, once it's turned.
pub fn Quilt.outline_of(self, placed: Placed) -> Outline {
  @block(placed.block).outline.turned(placed.turn)
}

pub fn Quilt.is_on_quilt(self, maker: Str) -> Bool {
  @layout.placed.any((_, placed) => @block(placed.block).maker == maker)
}

// How many blocks each maker has on the quilt. A maker who has none isn't listed.
pub fn Quilt.placed_counts(self) -> Map<Text, Int> {
  var counts = Map<Text, Int>()
  for _, placed in @layout.placed { counts.get_or_insert(@block(placed.block).maker, 0) += 1 }
  counts
}

// These are in reading order.
pub fn Quilt.spots_of(self, maker: Str) -> List<Spot> {
  @layout.spots().filter(spot => @block_at(spot) is some(block) and block.maker == maker)
}

// The blocks that aren't on the quilt.
pub fn Quilt.basket(self) -> List<Block> {
  claim every block in result {
    @blocks.get(block.id) == block and @layout.spot_of(block.id) is none
  }

  claim every id, block in @blocks { @layout.spot_of(id) is not none or result.has(block) }

  @blocks.values().filter(block => @layout.spot_of(block.id) is none)
}

// The blocks that are marked to keep upright but lie turned, in order of number.
pub fn Quilt.marked_but_turned(self) -> List<BlockId> {
  claim every id: BlockId {
    result.has(id) == any _, placed in @layout.placed {
      placed.block == id and placed.turn != :upright and @block(id).keeps_upright
    }
  }

  claim every i in 1..result.size { result[i - 1] < result[i] }

  @blocks.keys().filter(id => @block(id).keeps_upright and @layout.turn_of(id) != :upright).sorted()
}

// Each maker once, in the order that their blocks came in.
pub fn Quilt.makers(self) -> List<Text> {
  claim every _, block in @blocks { result.has(block.maker) }
  claim every maker in result {
    any _, block in @blocks { block.maker == maker }
  }

  var makers = List<Text>()
  for _, block in @blocks {
    if not makers.has(block.maker) { makers.push(block.maker) }
  }

  makers
}

// Only a saved copy that was changed by hand can have run out.
pub fn Quilt.has_block_numbers(self) -> Bool { @next_block < Int.max_value() }

// Gives the block the next number, and returns that. It's refused if one of its fabrics is gone, or
// there are no numbers left.
pub fn Quilt.add_block(edit self, block: Block) -> ignorable BlockId? {
  claim never panics
  claim (result is not none) == old (block.is_made_of(@fabrics) and @next_block < Int.max_value())
  claim @layout == old @layout
  claim every id, other in old @blocks { @blocks.get(id) == other }
  claim if result is some(id) {
    id == old @next_block
      and @next_block > id
      and @blocks.get(id) is some(added)
      and added == Block { ..block, id, maker: added.maker }
      and is_same_name(added.maker, block.maker)
  } else {
    identical(self, old self)
  }

  if not block.is_made_of(@fabrics) or not @has_block_numbers() { return none }
  id = @next_block
  @blocks[id] = Block { ..block, id, maker: @known_spelling(block.maker) }
  @next_block += 1
  id
}

// Replaces the block that has this one's number. Returns false if it or one of its fabrics is gone.
pub fn Quilt.update_block(edit self, block: Block) -> ignorable Bool {
  claim result == old (@blocks.has(block.id) and block.is_made_of(@fabrics))
  claim if not result { identical(self, old self) }

  // No block moves, and no other block changes but for the spelling of its maker.
  claim @layout == old @layout and @next_block == old @next_block
  claim every id, other in old @blocks {
    wanted = if result and id == block.id { block } else { other }
    @blocks.get(id) is some(now)
      and now == Block { ..wanted, maker: now.maker }
      and is_same_name(now.maker, wanted.maker)
  }

  before = copy (@blocks.get(block.id) else return false).maker
  if not block.is_made_of(@fabrics) { return false }

  // Changing only the capitals of a name corrects it everywhere.
  maker = if is_same_name(before, block.maker) {
    copy block.maker
  } else {
    @known_spelling(block.maker)
  }

  @blocks[block.id] = Block { ..block, maker }
  for id in @blocks.keys() {
    if edit @blocks.get(id) is some(other) and is_same_name(other.maker, maker) {
      other.maker = maker
    }
  }

  true
}

pub fn Quilt.remove_block(edit self, id: BlockId) {
  claim not @blocks.has(id) and @next_block == old @next_block
  claim every other, block in old @blocks { other == id or @blocks.get(other) == block }
  claim every spot, placed in old @layout.placed {
    placed.block == id or @layout.placed.get(spot) == placed
  }

  @layout.remove(id)
  @blocks.retain((other, _) => other != id)
}

// "ruth ann" is the Ruth Ann who already has a block, and not a second maker.
fn Quilt.known_spelling(self, name: Str) -> Text {
  @makers().first_where(maker => is_same_name(maker, name)) else name
}

fn is_same_name(a: Str, b: Str) -> Bool { name_key(a) == name_key(b) }

// A tablet types a curly apostrophe, and pasted text can have any kind of space.
fn name_key(name: Str) -> Text {
  var plain = ""
  for c in name.chars {
    plain.push_char(if c.is_space() { ' ' } else if c is '’' | '‘' | '\u{2bc}' { '\'' } else { c })
  }

  unicode.name_key(plain.words().list().join(" "))
}

// It's refused if there are no numbers left.
pub fn Quilt.add_fabric(edit self, fabric: Fabric) -> ignorable FabricId? {
  claim never panics
  claim (result is not none) == (old @next_fabric < Int.max_value())

  if @next_fabric == Int.max_value() { return none }
  id = @next_fabric
  @fabrics[id] = fabric
  @next_fabric += 1
  id
}

// Replaces the fabric that has this id, or adds it if no id is given.
pub fn Quilt.store_fabric(edit self, id: FabricId?, fabric: Fabric) -> FabricId? {
  // A fabric that has been deleted stays deleted.
  claim if id is some(known) and not (old @fabrics).has(known) {
    result is none and identical(self, old self)
  }

  known = id else return @add_fabric(fabric)
  if not @fabrics.has(known) { return none }
  @fabrics[known] = fabric
  known
}

pub fn Quilt.fabric_named(self, name: Str) -> FabricId? {
  for id, fabric in @fabrics {
    if is_same_name(fabric.name, name) { return id }
  }

  none
}

pub fn Quilt.is_fabric_used(self, id: FabricId) -> Bool {
  id == @filler or @border?.fabric == id or @blocks.any((_, block) => block.uses(id))
}

// A fabric that's in use stays.
pub fn Quilt.remove_fabric(edit self, id: FabricId) {
  if not @is_fabric_used(id) { @fabrics.retain((other, _) => other != id) }
}

pub fn Quilt.choose_filler(edit self, id: FabricId) {
  if @fabrics.has(id) { @filler = id }
}

// A new border is of the filler, and one that's already there keeps its fabric.
pub fn Quilt.choose_border(edit self, fit: Fit?) {
  claim @border?.fit == fit
  claim if @border is some(it) { it.fabric == old (@border?.fabric else @filler) }

  fabric = @border?.fabric else @filler
  @border = fit.map(it => Border { fit: it, fabric })
}

pub fn Quilt.choose_border_fabric(edit self, id: FabricId) {
  if @fabrics.has(id) and edit @border is some(it) { it.fabric = id }
}

// The size that's asked for, if one is.
pub fn Quilt.goal(self) -> Goal? {
  if @border?.fit is some(:to_size(goal)) { goal } else { none }
}

// The same fabrics and settings, with no blocks.
pub fn Quilt.emptied(self, title: Str) -> Quilt {
  Quilt {
    ..self,
    title,
    layout: Layout(@layout.rows, @layout.columns),
    blocks: Map(),
    next_block: 1,
  }
}

// The layout is changed through these, so that it only ever names blocks that the quilt has.
pub fn Quilt.place(edit self, id: BlockId, spot: Spot) -> ignorable Bool {
  @blocks.has(id) and @layout.place(id, spot)
}

pub fn Quilt.swap(edit self, a: Spot, b: Spot) -> ignorable Bool { @layout.swap(a, b) }
pub fn Quilt.turn(edit self, spot: Spot, turn: Turn) { @layout.turn(spot, turn) }
pub fn Quilt.toggle_pin(edit self, spot: Spot) { @layout.toggle_pin(spot) }
pub fn Quilt.take_off(edit self, id: BlockId) { @layout.take_off(id) }
pub fn Quilt.clear_unpinned(edit self) { @layout.clear_unpinned() }

pub fn Quilt.resize(edit self, rows: Lines, columns: Lines) -> ignorable Bool {
  @layout.resize(rows, columns)
}
