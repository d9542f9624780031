// A block as it's being typed in, and what may be wrong with it.
import unicode
import ../drawing/motifs { Part, fabric_of }
import ../rules/block {
  Block, BlockId, Edges, FabricId, Length, Outline, longest_side, shortest_side, standard_side,
}
import ../rules/fabric { Fabric }
import ../rules/inches
import ../rules/quilt { Quilt }
import ./saving { Saving }

// One for each of a block's parts, in the order of `Part.all`.
pub type PartFabrics = List<Fabric> where it.size == Part.all.size

// `look` has the number, the pattern, the fabrics and the mark. Its maker and size are typed here.
pub data Entry {
  maker: Text,
  width: Text,
  height: Text,
  look: Block,
  // Each part's fabric as it was when it was chosen. Its number isn't enough, since another tab may
  // change what that stands for.
  chosen: PartFabrics,
}

pub fn Entry.of(block: Block, quilt: Quilt) -> Entry {
  Entry {
    maker: block.maker,
    width: inches.mixed_number(block.outline.width),
    height: inches.mixed_number(block.outline.height),
    look: block,
    chosen: Part.all.map(part => quilt.fabric(fabric_of(block, part))),
  }
}

// A new block starts in the first fabrics that aren't the filler.
pub fn Entry.blank(quilt: Quilt) -> Entry {
  others = quilt.fabrics.keys().filter(id => id != quilt.filler)
  [edge, accent, center] = [
    others.get(0) else quilt.filler,
    others.get(1) else quilt.filler,
    others.get(2) else quilt.filler,
  ]
  outline = Outline {
    width: standard_side,
    height: standard_side,
    edges: Edges { top: edge, right: edge, bottom: edge, left: edge },
  }

  look = Block { id: quilt.next_block, maker: "", pattern: :housetop, outline, center, accent }
  Entry { ..Entry.of(look, quilt), width: "", height: "" }
}

pub fn Entry.paint(edit self, part: Part, fabric: FabricId, quilt: Quilt) {
  @chosen[Int(part)] = quilt.fabric(fabric)
  match part {
    :top => @look.outline.edges.top = fabric
    :right => @look.outline.edges.right = fabric
    :bottom => @look.outline.edges.bottom = fabric
    :left => @look.outline.edges.left = fabric
    :center => @look.center = fabric
    :accent => @look.accent = fabric
  }
}

// Whether the quilt still has the fabric that was chosen for this part, under the same number.
pub fn Entry.is_as_chosen(self, part: Part, quilt: Quilt) -> Bool {
  quilt.fabrics.get(fabric_of(@look, part)) == @chosen[Int(part)]
}

// Adds the block, or corrects the one that has its number.
pub fn Entry.save(self, edit quilt: Quilt, is_new: Bool) -> Saving<BlockId> {
  // A block is saved with the fabrics that were chosen for it, or not at all.
  claim if result is :saved(id) {
    quilt.blocks.get(id) is some(block) and every part: Part {
      quilt.fabrics.get(fabric_of(block, part)) == @chosen[Int(part)]
    }
  } else {
    identical(quilt, old quilt)
  }

  // Nothing else in the quilt stops a new block, while there are numbers left.
  spec has_fabrics = every part: Part {
    (old quilt).fabrics.get(fabric_of(@look, part)) == @chosen[Int(part)]
  }

  claim if is_new and has_fabrics and @block() is not none and old quilt.has_block_numbers() {
    result is :saved(_)
  }

  if @first_refused() is some(mistake) { return :refused(:mistyped(mistake.reason)) }
  for part in Part.all {
    if not @is_as_chosen(part, quilt) { return :refused(:lost_fabric(@chosen[Int(part)])) }
  }

  // Its fabrics are all there, which leaves each of these just one way to refuse it.
  block = @preview()
  if is_new {
    return :saved(quilt.add_block(block) else return :refused(:no_numbers_left))
  }

  if quilt.update_block(block) { :saved(block.id) } else { :refused(:changed_elsewhere) }
}

// The block at the size that's typed so far.
pub fn Entry.preview(self) -> Block {
  outline = Outline {
    ..@look.outline,
    width: read_length(@width) else @look.outline.width,
    height: read_length(@height) else @look.outline.height,
  }

  Block { ..@look, maker: unicode.trim(@maker), outline }
}

// The fields that are typed in, in the form's order. Each has its name as its id.
pub type EntryField = maker | width | height

pub fn Entry.problem(self, field: EntryField) -> Text? {
  match field {
    :maker => if unicode.trim(@maker).is_empty() { "Say who made it." } else { none }
    :width => inches.length_problem(@width, shortest_side, longest_side)
    :height => inches.length_problem(@height, shortest_side, longest_side)
  }
}

pub data Mistake { field: EntryField, reason: Text }

// An entry is valid just when this is none.
pub fn Entry.first_refused(self) -> Mistake? {
  for field in EntryField.all {
    if @problem(field) is some(reason) { return Mistake { field, reason } }
  }

  none
}

pub fn Entry.block(self) -> Block? {
  if @first_refused() is none { @preview() } else { none }
}

fn read_length(typed: Str) -> Length? { Length.of(try inches.parse(typed)) }
