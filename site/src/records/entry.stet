// A block as it's being typed in, and what may be wrong with it.
import unicode
import ../drawing/motifs { Part }
import ../rules/block { Block, Edges, FabricId, Length, Outline, longest_side, shortest_side }
import ../rules/inches
import ../rules/quilt { Quilt }

// `look` has the number, the pattern, the fabrics and the mark. Its maker and size are typed here.
pub data Entry { maker: Text, width: Text, height: Text, look: Block }

pub fn Entry.of(block: Block) -> Entry {
  Entry {
    maker: block.maker,
    width: inches.mixed_number(block.outline.width),
    height: inches.mixed_number(block.outline.height),
    look: block,
  }
}

// A new block starts in the first fabrics that aren't the filler.
pub fn Entry.blank(quilt: Quilt) -> Entry {
  others = quilt.fabrics.keys().filter(id => id != quilt.filler)
  [edge, accent, center] = [
    others.get(0) else quilt.filler,
    others.get(1) else quilt.filler,
    others.get(2) else quilt.filler,
  ]
  outline = Outline {
    width: 100,
    height: 100,
    edges: Edges { top: edge, right: edge, bottom: edge, left: edge },
  }

  look = Block { id: quilt.next_block, maker: "", pattern: :housetop, outline, center, accent }
  Entry { maker: "", width: "", height: "", look }
}

pub fn Entry.paint(edit self, part: Part, fabric: FabricId) {
  match part {
    :top => @look.outline.edges.top = fabric
    :right => @look.outline.edges.right = fabric
    :bottom => @look.outline.edges.bottom = fabric
    :left => @look.outline.edges.left = fabric
    :center => @look.center = fabric
    :accent => @look.accent = fabric
  }
}

// The block at the size that's typed so far.
pub fn Entry.preview(self) -> Block {
  outline = Outline {
    ..@look.outline,
    width: read_length(@width) else @look.outline.width,
    height: read_length(@height) else @look.outline.height,
  }

  Block { ..@look, maker: unicode.trim(@maker), outline }
}

pub fn Entry.block(self) -> Block? {
  if maker_problem(@maker) is not none
      or read_length(@width) is none
      or read_length(@height) is none {
    return none
  }

  @preview()
}

fn read_length(typed: Str) -> Length? { Length.of(try inches.parse(typed)) }

pub fn maker_problem(typed: Str) -> Text? {
  if unicode.trim(typed).is_empty() { "Say who made it." } else { none }
}

pub fn length_problem(typed: Str, least: Int = shortest_side, most: Int = longest_side) -> Text? {
  length = inches.parse(typed) else return "Give inches to the eighth, such as 12 3/8."
  if least <= length <= most { return none }
  "It has to be from {inches.show(least)} to {inches.show(most)}."
}
