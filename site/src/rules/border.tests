import json
import ./helpers { AnyLayout, AnySize, Spare, brought_to, framed_quilt, with_border, with_spare }
import ./plan/plan { plan }
import ./quilt { Quilt }
import ./suggest/score { score }

// The blocks make 28" × 29", which is 224 × 232.
fn border_for(width: QuiltSide, height: QuiltSide) -> Margins {
  plan(brought_to(framed_quilt(), width, height)).border
}

test "opposite sides share the difference, and are left out where there's none" {
  expect border_for(288, 321) == Margins { left: 32, right: 32, top: 44, bottom: 45 }
  expect border_for(224, 288) == Margins { top: 28, bottom: 28 }
  expect border_for(233, 232) == Margins { left: 4, right: 5 }
}

test "there's no border at all if the blocks are too large, or one strip would be too thin" {
  (width, height) = each((231, 288), (225, 288), (216, 288), (288, 239), (288, 231))
  top = plan(brought_to(framed_quilt(), width, height))
  expect top.missed == Goal { width, height }
    and (top.whole_width(), top.whole_height()) == (224, 232)
}

test "a quilt is the size that's asked for or has a warning, and its rows are as they were" (
  drawn: AnySize,
  across: Spare,
  down: Spare,
) {
  quilt = with_spare(drawn.quilt(), across, down)
  (top, goal) = (plan(quilt), quilt.goal() else panic("no size is asked for"))
  expect (top.size_warning() is none)
    == (top.whole_width() == goal.width and top.whole_height() == goal.height)
  expect top.rows == plan(drawn.quilt()).rows
}

test "a border adds no flag or filler strip, and puts no block inside" (
  drawn: AnyLayout,
  width: BorderWidth,
) {
  var quilt = with_border(drawn.quilt(), :even(width))
  quilt.choose_border_fabric(2)
  expect score(quilt) == score(drawn.quilt())
}

test "the border's fabric starts as the filler, and stays until the border goes" {
  var quilt = framed_quilt()
  quilt.choose_filler(9)
  quilt.choose_border(:even(24))
  quilt.choose_filler(1)
  quilt.choose_border(:to_size(Goal { width: 288, height: 288 }))
  quilt.remove_fabric(9)
  expect quilt.border?.fabric == 9 and quilt.fabrics.has(9)
  quilt.choose_border(none)
  quilt.remove_fabric(9)
  expect not quilt.fabrics.has(9)
}

test "a saved quilt is refused if its frames or its border couldn't have been chosen" {
  (quilt, sound, damaged) = each(
    (framed_quilt(), `"frames":8`, `"frames":7`),
    (with_border(framed_quilt(), :even(24)), `"fabric":1`, `"fabric":30`),
    (with_border(framed_quilt(), :even(96)), `"even":96`, `"even":97`),
    (brought_to(framed_quilt(), 1152, 96), `"width":1152`, `"width":1153`),
  )
  saved = json.encode(quilt)
  expect json.try_decode<Quilt>(saved) == quilt
  expect saved.contains(sound) and json.try_decode<Quilt>(saved.replace(sound, damaged)) is none
}

test "an older quilt opens with no frames and no border" {
  older = json.encode(framed_quilt()).replace(`"frames":8,`, "")
  expect not older.contains("frames") and not older.contains("border")
  expect json.try_decode<Quilt>(older) is some(it) and it.frames == 0 and it.border is none
}
