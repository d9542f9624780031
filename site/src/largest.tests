// The largest quilt that the page takes, with the most uneven blocks.
import test_tabs { css, wait }
import ./pages { open_with }
import ./rules/block { Block, Pattern }
import ./rules/helpers { block_by, quilt_of }
import ./rules/quilt { Quilt }

with test_tabs

fn crowded() -> Quilt {
  quilt_of(8, 8, List.filled_by(70, i => Block {
    ..block_by("Maker {i % 14}", width: 96 + i * 5 % 9, height: 96 + i * 7 % 8, edges: [
      2 + i % 8,
      2 + i / 2 % 8,
      2 + i / 3 % 8,
      2 + i * 3 % 8,
    ]),
    pattern: Pattern.all[i % 10],
  }))
}

test "a suggestion clears the flags on eight rows of eight" {
  set_time_limit(3m)
  tab = open_with(crowded())
  expect tab.count(css(".flag")) > 10
  tab.click("Suggest a layout")
  wait(2s)
  expect tab.count(css(".flag")) == 0
}

test "the smallest and the largest blocks still make even rows" {
  tab = open_with(
    quilt_of(2, 2, [288, 288, 24, 24].map(side => block_by("Ruth", width: side, height: side)))
  )
  expect tab.texts(css(".ruler strong")) == [`71"`]
    and tab.texts(css(".row-filler strong")) == [`+66"`]
  tab.click("Sewing order")
  expect tab.texts(css(".cuts strong")) == [`3" × 66½"`]
  expect tab.texts(css(".yardage strong")) == ["2 yd of Muslin"]
}
