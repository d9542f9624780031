import ./block { Side }
import ./border { Fit }
import ./cutting { Use }
import ./helpers {
  AnyLayout, AnySize, HalfInches, Spare, block_by, brought_to, framed_quilt, quilt_of, with_border,
  with_frames, with_spare,
}
import ./layout { Spot }
import ./plan/plan { plan }
import ./quilt { Quilt }
import ./sample
import ./tiles

test "the steps give every piece in order, and the sizes to check with their seams" {
  top = plan(quilt_of(3, 2, [
    block_by("Ruth"),
    block_by("June", height: 92),
    block_by("Pearl", width: 98),
    block_by("Ida", width: 96),
    block_by("Ruth", width: 96, height: 104),
  ]))
  expect row_steps(top, 0) == [
    `Sew a 1½" × 12½" strip below #2.`,
    "Join from left to right: #1, #2.",
    `Press the seams to the left. The row should measure 24½" × 12½".`,
  ]
  expect row_steps(top, 1) == [
    `Join from left to right: #3, 1¼" × 12½" strip, #4.`,
    `Press the seams to the right. The row should measure 24½" × 12½".`,
  ]
  expect row_steps(top, 2)[0] == `Join from left to right: #5, plain patch (13" wide, 13" tall).`
  expect joining_steps(top) == [
    "Sew row B to the bottom of row A.",
    "Sew row C to the bottom of row B.",
    `Press the long seams down. The top should measure 24½" × 37".`,
  ]
}

test "a block can have a strip both below it and beside it" {
  top = plan(quilt_of(2, 2, [
    block_by("Ruth", width: 94, height: 92),
    block_by("June"),
    block_by("Pearl"),
    block_by("Ida"),
  ]))
  expect row_steps(top, 0) == [
    `Sew a 1½" × 11¾" strip below #1.`,
    `Join from left to right: #1, 1¼" × 12½" strip, #2.`,
    `Press the seams to the left. The row should measure 24½" × 12½".`,
  ]
}

// A member of the circle, who has the real blocks, the filler from the cutting list and the printed
// words. She never sees the plan. Her sizes are (width, height), from raw edge to raw edge.
type Sewer {
  quilt: Quilt,
  // Each piece of filler that's left, as what it's for and its short and long sides.
  pile: List<(Use, Int, Int)>,
  // How far from the top's left edge each spot's block or patch has come out.
  offsets: List<Int> = [],
  // What each block or patch measured as it was joined into its row.
  joined: List<(Int, Int)> = [],
}

fn between(text: Str, before: Str, after: Str) -> Str? {
  try (try text.strip_prefix(before)).strip_suffix(after)
}

fn read_pair(text: Str, separator: Str) -> (Int, Int) {
  (first, some(second)) = text.cut_text(separator) else panic("not a size")
  (inches.parse(first) else panic("not a length"), inches.parse(second) else panic("not a length"))
}

fn Sewer.take_filler(edit self, use: Use, size: (Int, Int)) {
  wanted = (use, min(size.0, size.1), max(size.0, size.1))
  @pile.remove(@pile.find(wanted) else panic("the cutting list lacks a piece"))
}

// She turns the strip so that one of its sides fits the edge, and this returns its other side.
fn Sewer.take_strip(edit self, use: Use, written: Str, edge: Int) -> Int {
  size = read_pair(written, " × ")
  @take_filler(use, size)
  expect size.0 == edge or size.1 == edge
  width = size.0 + size.1 - edge
  expect width - 2 * @quilt.sewing.seam >= @quilt.sewing.narrowest_strip
  width
}

// Reads a step that sews on two strips, as what they go on and each one's side and size.
fn read_strips(step: Str) -> (Text, List<(Side, Text)>) {
  words = between(step, "Sew a ", ".") else panic("not a strip's step")
  (size, some(rest)) = words.cut_text(" strip to ") else panic("not a strip's step")
  if rest.strip_prefix("each side of ") is some(onto) {
    return (onto, [(:left, size), (:right, size)])
  }

  spelled = rest.replace(", and another", ", and a {size} strip")
  (place, some(other)) = spelled.cut_text(", and a ") else panic("no second strip")
  (side, some(onto)) = place.cut_text(" of ") else panic("nothing to sew it to")
  (other_size, some(other_side)) = other.cut_text(" strip to ") else panic("no second side")
  (onto, [(read_side(side), size), (read_side(other_side), other_size)])
}

fn read_side(text: Str) -> Side {
  Side.all.first_where(side => text == "the {side.name}") else panic("not a side")
}

// Returns the size with the strip on.
fn Sewer.sew_on(edit self, size: (Int, Int), side: Side, use: Use, written: Str) -> (Int, Int) {
  (width, height) = size
  lost = 2 * @quilt.sewing.seam
  if side is :left | :right {
    return (width + @take_strip(use, written, height) - lost, height)
  }

  (width, height + @take_strip(use, written, width) - lost)
}

// Returns the row's size.
fn Sewer.sew_row(edit self, row: Int, steps: [Text]) -> (Int, Int) {
  lost = 2 * @quilt.sewing.seam
  var blocks = Map<Text, (Spot, Int, Int)>()
  for spot, placed in @quilt.layout.placed {
    outline = @quilt.block(placed.block).outline.turned(placed.turn)
    if spot.row == row {
      blocks["#{placed.block}"] = (spot, outline.width, outline.height)
    }
  }

  var insets = Map<Spot, Int>()
  for step in steps[..steps.size - 2] {
    if step.strip_prefix("Press toward the frame. Framed, ") is some(rest) {
      (_, width, height) = blocks.get(rest.cut(' ').0) else panic("the block isn't in this row")
      expect measure_in([step]) == (width, height)
      continue
    }

    if step.contains(" strip to ") {
      (number, strips) = read_strips(step)
      for (side, written) in strips {
        (spot, width, height) = blocks.get(number) else panic("the block isn't in this row")
        sewn = @sew_on((width, height), side, :frame(spot, side), written)
        if side == :left { insets[spot] = sewn.0 - width }
        blocks[number] = (spot, sewn.0, sewn.1)
      }

      continue
    }

    words = between(step, "Sew a ", ".") else panic("not a strip's step")
    (size, some(number)) = words.cut_text(" strip below ") else panic("not a strip's step")
    (spot, width, height) = blocks.get(number) else panic("the block isn't in this row")
    blocks[number] = (spot, width, height + @take_strip(:spot(spot), size, width) - lost)
  }

  listed = between(steps[steps.size - 2], "Join from left to right: ", ".") else panic("no join")
  names = listed.replace(" wide, ", " by ")
  var length = lost, heights = List<Int>(), column = 0
  for name in names.split_text(", ") {
    if name.strip_suffix(" strip") is some(size) {
      length += @take_strip(:spot(Spot { row, column: column - 1 }), size, heights[0]) - lost
      continue
    }

    spot = Spot { row, column }
    (width, height) = if between(name, "plain patch (", " tall)") is some(size) {
      @take_filler(:spot(spot), read_pair(size, " by "))
      read_pair(size, " by ")
    } else {
      block = blocks.swap_remove(name) else panic("the block isn't in this row, or is used twice")
      expect block.0 == spot
      (block.1, block.2)
    }

    @offsets.push(length - lost + (insets.get(spot) else 0))
    @joined.push((width, height))
    heights.push(height)
    length += width - lost
    column += 1
  }

  expect blocks.is_empty() and heights.all(height => height == heights[0])
  expect measure_in(steps) == (length, heights[0])
  (length, heights[0])
}

// Joins a long strip's pieces, and puts it on the pile in their place.
fn Sewer.piece_together(edit self, words: Str) {
  (side, some(rest)) = words.cut_text(" strip, join ") else panic("no side")
  (number, some(sizes)) = rest.cut_text(" pieces end to end, each ") else panic("no count")
  count = number.to_int() else panic("no count")
  inches_named = sizes.replace(",", "").words().list().filter_map(word => inches.parse(word))
  width = inches_named[0]
  lengths = List.filled_by(count, i => inches_named[if inches_named.size == 2 { 1 } else { i + 1 }])
  use = Use.border(read_side(side))
  for length in lengths { @take_filler(use, (width, length)) }
  whole = lengths.sum() - (count - 1) * 2 * @quilt.sewing.seam
  expect whole > 320 and lengths.all(length => length <= 320)
  @pile.push((use, min(width, whole), max(width, whole)))
}

// Returns the size of the whole top.
fn Sewer.sew_border(edit self, joined: (Int, Int), steps: [Text]) -> (Int, Int) {
  if steps.is_empty() { return joined }
  var size = joined
  for step in steps[..steps.size - 1] {
    if between(step, "For ", " long.") is some(words) {
      @piece_together(words)
      continue
    }

    (onto, strips) = read_strips(step)
    expect onto == "the quilt"
    for (side, written) in strips { size = @sew_on(size, side, :border(side), written) }
  }

  expect measure_in(steps) == size
  size
}

// The size that the last step says to check.
fn measure_in(steps: [Text]) -> (Int, Int) {
  (_, some(rest)) = steps[steps.size - 1].cut_text(" should measure ") else panic("no size")
  read_pair(rest.strip_suffix(".") else panic("no period"), " × ")
}

fn expect_to_sew_true(quilt: Quilt) {
  top = plan(quilt)
  lost = 2 * quilt.sewing.seam
  var sewer = Sewer { quilt, pile: [] }, rows = List<(Int, Int)>()
  lists = cutting.lists(quilt, top)
  expect Set.of(lists.map(list => list.fabric)).size == lists.size
  for list in lists {
    for batch in list.batches {
      for use in batch.uses {
        expect list.fabric
          == if use is :border(_) { quilt.border?.fabric } else { some(quilt.filler) }
        sewer.pile.push((use, batch.short_side, batch.long_side))
      }
    }
  }

  for row in 0..quilt.layout.rows { rows.push(sewer.sew_row(row, row_steps(top, row))) }
  expect rows.all(size => size.0 == rows[0].0)
  if quilt.frames > 0 { expect sewer.joined.all(size => size == sewer.joined[0]) }
  expect sewer.offsets == tiles.tiles(top).map(tile => tile.area.x - top.border.left)
  joined = (rows[0].0, rows.sum(size => size.1 - lost) + lost)
  expect measure_in(joining_steps(top)) == joined

  (width, height) = sewer.sew_border(joined, border_steps(top))
  finished = (width - lost, height - lost)
  expect sewer.pile.is_empty() and finished == (top.whole_width(), top.whole_height())
  match quilt.border?.fit {
    some(:even(all)) => expect (width, height) == (joined.0 + 2 * all, joined.1 + 2 * all)
    some(:to_size(goal)) if top.size_warning() is none =>
      expect finished == (goal.width, goal.height)
    else => expect (width, height) == joined
  }
}

test "sewing by the printed words gives even rows, and uses up the cutting list" (
  drawn: AnyLayout,
) {
  expect_to_sew_true(drawn.quilt())
}

test "a quilt of any size can be sewn by its printed words" (drawn: AnySize) {
  expect_to_sew_true(drawn.quilt())
}

test "the sample can be sewn by its printed words" { expect_to_sew_true(sample.sample()) }

test "a framed quilt of any size can be sewn by its printed words, and its seams line up" (
  drawn: AnySize,
  width: HalfInches,
) {
  set_time_limit(120s)
  expect_to_sew_true(with_frames(drawn.quilt(), width))
}

test "each block is framed before its row is joined, with its sides first" {
  expect row_steps(plan(framed_quilt()), 1) == [
    `Sew a 1½" × 12¼" strip to the left of #3, and a 1⅝" × 12¼" strip to the right.`,
    `Sew a 1⅞" × 14½" strip to the top of #3, and another to the bottom.`,
    `Press toward the frame. Framed, #3 should measure 14½" × 15".`,
    `Sew a 1½" × 13" strip to each side of #4.`,
    `Sew a 1½" × 14½" strip to the top of #4, and another to the bottom.`,
    `Press toward the frame. Framed, #4 should measure 14½" × 15".`,
    "Join from left to right: #3, #4.",
    `Press the seams to the right. The row should measure 28½" × 15".`,
  ]
}

test "sewn as printed, a quilt with any border comes to its finished size" (
  drawn: AnySize,
  width: HalfInches,
  fit: Fit,
  across: Spare,
  down: Spare,
) {
  set_time_limit(5m)
  for quilt in [drawn.quilt(), with_frames(drawn.quilt(), width)] {
    expect_to_sew_true(with_border(quilt, fit))
    expect_to_sew_true(with_spare(quilt, across, down))
  }
}

test "the widest border and the longest can be sewn" {
  tiny = quilt_of(2, 2, List.filled(4, block_by("Ruth", width: 24, height: 24)))
  expect_to_sew_true(brought_to(tiny, 1152, 1152))
  huge = quilt_of(8, 8, List.filled(64, block_by("Ruth", width: 288, height: 288)))
  expect_to_sew_true(with_border(with_frames(huge, 4), :even(96)))
}

test "a long border strip is joined from pieces, and the rows' steps are as before" {
  (bare, top) = (plan(sample.sample()), plan(brought_to(sample.sample(), 72 * 8, 60 * 8)))
  for row in 0..4 { expect row_steps(top, row) == row_steps(bare, row) }
  expect joining_steps(top) == joining_steps(bare) and border_steps(bare).is_empty()
  expect border_steps(top) == [
    `For the left strip, join 2 pieces end to end, each 6⅛" wide and 25⅞" long.`,
    `For the right strip, join 2 pieces end to end, each 6¼" wide and 25⅞" long.`,
    `Sew a 6⅛" × 51¼" strip to the left of the quilt, and a 6¼" × 51¼" strip to the right.`,
    `For the top strip, join 2 pieces end to end, each 5⅛" wide and 36½" long.`,
    `For the bottom strip, join 2 pieces end to end, each 5⅛" wide and 36½" long.`,
    `Sew a 5⅛" × 72½" strip to the top of the quilt, and another to the bottom.`,
    `Press toward the border. The whole should measure 72½" × 60½".`,
  ]
}

test "an eighth more can take a third piece, and pieces that differ are each given" {
  (width, pieces) = each(
    (632, `2 pieces end to end, each 5⅛" wide and 40" long`),
    (633, `3 pieces end to end, each 5⅛" wide and 26⅞" long`),
    (634, `3 pieces end to end, each 5⅛" wide. They're 27", 26⅞" and 26⅞" long`),
  )
  steps = border_steps(plan(brought_to(sample.sample(), width, 60 * 8)))
  expect steps[3] == "For the top strip, join {pieces}."
}
