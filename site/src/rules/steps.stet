// The sewing order: first as pieces whose sizes are proved to add up, and then in words.
import ./block { BlockId }
import ./cutting
import ./inches
import ./layout { row_name }
import ./plan/pieces { Cut, Unit, with_seams }
import ./plan/plan { Plan }
import ./plan/promises { sewn_width }
import ./surround { Pair, Strip, Surround, sews_true }

// One of the things that are joined side by side to make a row.
type Piece =
  | block(id: BlockId, size: Cut, below: Cut?)
  | framed(id: BlockId, size: Cut, frame: Surround)
  | patch(Cut)
  | strip(Cut)

// `measure` is what the joined pieces should come to, from raw edge to raw edge.
data RowOrder { pieces: List<Piece>, measure: Cut }

// What a piece adds to its row's length, once both of its sides are in seams.
spec fn length_added(piece: Piece, seam: Int) -> Int {
  match piece {
    :block(_, size, _) | :patch(size) | :strip(size) => size.width - 2 * seam
    :framed(_, _, frame) => frame.measure.width - 2 * seam
  }
}

// Whether the piece is a rectangle of this height, once it has its frame or any strip below it.
spec fn stands(piece: Piece, height: Int, seam: Int) -> Bool {
  match piece {
    :block(_, size, some(below)) =>
      below.width == size.width and size.height + below.height - 2 * seam == height
    :block(_, size, none) | :patch(size) | :strip(size) => size.height == height
    :framed(_, size, frame) =>
      sews_true((size.width, size.height), frame, seam) and frame.measure.height == height
  }
}

spec fn is_piece_for(piece: Piece, unit: Unit) -> Bool {
  match piece {
    :block(id, size, _) | :framed(id, size, _) => unit.placed?.block == id and size == unit.size
    :patch(size) => unit.placed is none and size == unit.size
    :strip(_) => false
  }
}

fn row_order(plan: Plan, index: Size) -> RowOrder {
  require index < plan.rows.size
  spec seam = plan.sewing.seam

  // Whichever row this is, its pieces join up to the plan's width, and to the size that's printed.
  claim result.pieces.sum(piece => length_added(piece, seam)) == plan.width
  claim every piece in result.pieces { stands(piece, result.measure.height, seam) }
  claim result.measure.width == plan.width + 2 * seam
  claim result.measure.height == plan.rows[index].height + 2 * seam

  // Apart from its strips, it has the plan's blocks and patches, whole and in order.
  spec units = plan.rows[index].units
  spec squares = result.pieces.filter(piece => piece is not :strip(_))
  claim squares.size == units.size and every c, unit in units { is_piece_for(squares[c], unit) }

  row = plan.rows[index]
  var pieces = List<Piece>()
  for c, unit in row.units {
    invariant pieces.sum(piece => length_added(piece, seam))
      == units[..c].sum(done => sewn_width(done, seam))

    pieces.push(match (unit.placed, unit.framing(plan.sewing)) {
      (some(placed), some(frame)) => :framed(placed.block, unit.size, frame)
      (some(placed), none) => :block(placed.block, unit.size, unit.below)
      (none, _) => :patch(unit.size)
    })

    if unit.beside is some(cut) { pieces.push(:strip(cut)) }
  }

  RowOrder { pieces, measure: raw_size(plan, row.height) }
}

// Strips go under the blocks first, since a strip beside a block runs the row's whole height.
pub fn row_steps(plan: Plan, index: Size) -> List<Text> {
  RowOrder { pieces, measure } = row_order(plan, index)
  var steps = List<Text>()
  for piece in pieces {
    if piece is :block(_, _, some(cut)) { steps.push("Sew a {strip(cut)} below {name_of(piece)}.") }
    if piece is :framed(_, _, frame) {
      for pair in frame.pairs { steps.push(pair_step(pair, name_of(piece))) }
      steps.push(
        "Press toward the frame. Framed, {name_of(piece)} should measure {show(frame.measure)}."
      )
    }
  }

  // Seams that are pressed in opposite ways lie flat where two rows meet.
  way = if index % 2 == 0 { "left" } else { "right" }
  steps.push("Join from left to right: {pieces.map(name_of).join(", ")}.")
  steps.push("Press the seams to the {way}. The row should measure {show(measure)}.")
  steps
}

pub fn joining_steps(plan: Plan) -> List<Text> {
  var steps = List.filled_by(
    plan.rows.size - 1,
    r => "Sew row {row_name(r + 1)} to the bottom of row {row_name(r)}.",
  )
  measure = raw_size(plan, plan.height())
  steps.push("Press the long seams down. The top should measure {show(measure)}.")
  steps
}

// There are none if the quilt has no border.
pub fn border_steps(plan: Plan) -> List<Text> {
  Surround { pairs, measure } = plan.bordering()
  if pairs.is_empty() { return [] }
  var steps = List<Text>()
  for pair in pairs {
    steps.append([pair.first, pair.second].filter_map(long => piecing_step(long, plan)))
    steps.push(pair_step(pair, "the quilt"))
  }

  steps.push("Press toward the border. The whole should measure {show(measure)}.")
  steps
}

fn piecing_step(long: Strip, plan: Plan) -> Text? {
  lengths = cutting.piece_lengths(long.length, plan.sewing.seam).map(length => inches.show(length))
  last = lengths.size - 1
  if last == 0 { return none }
  width = inches.show(long.width)
  sizes = if lengths.all(length => length == lengths[0]) {
    "each {width} wide and {lengths[0]} long"
  } else {
    "each {width} wide. They're {lengths[..last].join(", ")} and {lengths[last]} long"
  }

  "For the {long.side.name} strip, join {lengths.size} pieces end to end, {sizes}."
}

fn pair_step(pair: Pair, onto: Str) -> Text {
  (first, second) = (strip(pair.first.cut()), strip(pair.second.cut()))
  if first != second {
    return "Sew a {first} to the {pair.first.side.name} of {onto}, and a {second} to the {pair.second.side.name}."
  }

  if pair.first.side == :left { return "Sew a {first} to each side of {onto}." }
  "Sew a {first} to the top of {onto}, and another to the bottom."
}

fn raw_size(plan: Plan, height: Int) -> Cut {
  Cut { width: with_seams(plan.width, plan.sewing), height: with_seams(height, plan.sewing) }
}

fn show(size: Cut) -> Text { inches.show_size(size.width, size.height) }

fn name_of(piece: Piece) -> Text {
  match piece {
    :block(id, _, _) | :framed(id, _, _) => "#{id}"
    :patch(cut) => "plain patch ({inches.show(cut.width)} wide, {inches.show(cut.height)} tall)"
    :strip(cut) => strip(cut)
  }
}

// The short side comes first, as it does in the cutting list.
fn strip(cut: Cut) -> Text {
  "{inches.show_size(min(cut.width, cut.height), max(cut.width, cut.height))} strip"
}
