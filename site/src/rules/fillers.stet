// The arithmetic of filler strips. The lengths here are finished ones, with the seams deducted.

// Whether a piece can be brought to `target` without trimming it, or sewing too thin a strip to it.
pub fn can_reach(length: Int, target: Int, narrowest: Int) -> Bool {
  target == length or target - length >= narrowest
}

// The shortest length, from `at_least` up, that all of these can be brought to. That's the longest
// of them, unless another falls short of it by less than a strip. Then the longest gets a strip as
// well.
pub fn common_length(lengths: [Int], narrowest: Size, at_least: Int = 0) -> Int {
  claim result >= at_least
  claim every length in lengths { result == length or result - length >= narrowest }
  claim every other: Int {
    not (at_least <= other < result)
      or any length in lengths { other != length and other - length < narrowest }
  }

  longest = lengths.max() else return at_least
  target = max(longest, at_least)
  if lengths.all(length => can_reach(length, target, narrowest)) {
    target
  } else {
    longest + narrowest
  }
}

// Deals out a row's shortfall, and returns how much goes in after each of its blocks. Several
// strips keep the columns straighter than one, but it's only split if each gets an inch or more.
pub fn between_blocks(shortfall: Size, columns: Size) -> List<Int> {
  require columns >= 2
  claim result.size == columns and result.sum() == shortfall
  claim every share in result { share == 0 or share >= min(shortfall, 8) }

  strips = (shortfall / 8).clamp(1, columns - 1)
  deal(shortfall, List.filled_by(strips, i => (i + 1) * columns / (strips + 1) - 1), columns)
}

// Shares `total` among the `takers`, which are positions in a list of `size`, as evenly as eighths
// allow.
pub fn deal(total: Size, takers: [Int], size: Size) -> List<Int> {
  require not takers.is_empty() and takers.all(taker => 0 <= taker < size)
  claim result.size == size and result.sum() == total
  claim every at, share in result {
    share == 0 or (takers.has(at) and share >= total / takers.size)
  }

  claim if every j in 0..takers.size {
    every i in 0..j { takers[i] != takers[j] }
  } {
    every taker in takers {
      total / takers.size <= result[taker] <= total / takers.size + 1
    }
  }

  var shares = List.filled(size, 0)
  (each, spare) = (total / takers.size, total % takers.size)
  for i, taker in takers {
    invariant shares.size == size and shares.sum() == i * each + min(i, spare)

    shares[taker] += if i < spare { each + 1 } else { each }
  }

  shares
}

test "the longest length is enough when the others leave room for a strip" {
  expect common_length([96, 96], 4) == 96
  expect common_length([92, 96, 80], 4) == 96
}

test "a shortfall that's too thin to sew makes every length longer" {
  expect common_length([93, 96, 80], 4) == 100
}

test "a shortfall is one strip near the middle, until there's an inch for each of several" {
  expect between_blocks(0, 4) == [0, 0, 0, 0]
  expect between_blocks(15, 4) == [0, 15, 0, 0]
  expect between_blocks(17, 6) == [0, 9, 0, 8, 0, 0]
  expect between_blocks(100, 4) == [34, 33, 33, 0]
}
