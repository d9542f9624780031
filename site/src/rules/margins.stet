// Strips that go round a rectangle, as a frame does round a block, or the border round the quilt.

// What shows of the strip on each side, in eighths. A side that has no strip is 0.
pub data Margins { left: Int = 0, right: Int = 0, top: Int = 0, bottom: Int = 0 }

pub fn Margins.across(self) -> Int { @left + @right }
pub fn Margins.down(self) -> Int { @top + @bottom }

// Opposite sides are equal, but for an odd eighth at the right or the bottom.
pub spec fn is_centered(margins: Margins) -> Bool {
  0 <= margins.right - margins.left <= 1 and 0 <= margins.bottom - margins.top <= 1
}

pub fn Margins.sharing(across: Size, down: Size) -> Margins {
  claim is_centered(result)
  claim result.left + result.right == across and result.top + result.bottom == down

  Margins { left: across / 2, right: across - across / 2, top: down / 2, bottom: down - down / 2 }
}

expect Margins.sharing(17, 6) == Margins { left: 8, right: 9, top: 3, bottom: 3 }
