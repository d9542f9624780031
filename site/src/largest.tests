// The largest quilt that the page takes, with the most uneven blocks.
import test_tabs { css, wait }
import ./pages { is_inside, open_with }
import ./rules/block { Block, Pattern }
import ./rules/helpers { block_by, brought_to, quilt_of, with_border, with_frames, with_marks }
import ./rules/quilt { Quilt }

with test_tabs

fn crowded() -> Quilt {
  quilt_of(8, 8, List.filled_by(70, i => Block {
    ..block_by("Maker {i % 14}", width: 96 + i * 5 % 9, height: 96 + i * 7 % 8, edges: [
      2 + i % 8,
      2 + i / 2 % 8,
      2 + i / 3 % 8,
      2 + i * 3 % 8,
    ]),
    pattern: Pattern.all[i % 10],
  }))
}

fn all_marked() -> Quilt { with_marks(crowded(), crowded().blocks.keys()) }

test "a suggestion clears the flags on eight rows of eight" {
  set_time_limit(3m)
  tab = open_with(each(crowded(), brought_to(with_frames(crowded(), 4), 1152, 1152), all_marked()))
  expect tab.count(css(".flag")) > 10
  tab.click("Suggest a layout")
  wait(2s)
  expect tab.count(css(".flag")) == 0
}

test "the smallest and the largest blocks still make even rows" {
  tab = open_with(
    quilt_of(2, 2, [288, 288, 24, 24].map(side => block_by("Ruth", width: side, height: side)))
  )
  expect tab.texts(css(".ruler strong")) == [`71"`]
    and tab.texts(css(".row-filler strong")) == [`+66"`]
  tab.click("Sewing order")
  expect tab.texts(css(".cuts strong")) == [`3" × 66½"`]
  expect tab.texts(css(".yardage strong")) == ["2 yd of Muslin"]
}

test "at any size, each tag shows its block's number and any arrow, and no flag covers those" {
  set_time_limit(3m)
  tab = open_with(
    each(crowded(), with_frames(crowded(), 4), with_border(crowded(), :even(48)), all_marked())
  )
  for (width, height) in [(1366, 768), (1920, 1080), (820, 1100), (390, 800)] {
    tab.resize(width, height)
    expect tab.texts(css(".tag b")) == List.filled_by(64, i => "#{i + 1}")
    expect not tab.overflows_horizontally(css(".tag b"))
    (tags, marks) = (tab.bounding_boxes(css(".tag")), tab.bounding_boxes(css(".mark .flag-number")))
    expect marks.size > 10
    for i, number in tab.bounding_boxes(css(".tag b")) {
      expect is_inside(number, tags[i], slack: 1.0) and not marks.any(mark => mark.overlaps(number))
    }
  }
}

test "a tag has the name too where it fits" {
  var quilt = crowded()
  quilt.update_block(Block { ..quilt.block(1), maker: "Ann" })
  quilt.update_block(Block { ..quilt.block(2), maker: "Bernadette Higginbotham" })
  tab = open_with(quilt)
  tab.resize(1366, 768)
  (tags, names) = (tab.bounding_boxes(css(".tag")), tab.bounding_boxes(css(".tag > span")))
  expect is_inside(names[0], tags[0], slack: 1.0)

  // A name that doesn't fit wraps to below its tag, out of sight.
  expect names[1].y >= tags[1].y + tags[1].height - 1.0
}

test "every mark on the wall has a flag on it, as its entry in the list does" {
  tab = open_with(crowded())
  expect tab.count(css(".mark .flag-number svg")) == tab.count(css(".mark"))
  expect tab.count(css(".flag .flag-number svg")) == tab.count(css(".flag"))
}
