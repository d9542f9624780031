// The border that's asked for, and how wide that makes it on each side.
import ./block { FabricId }
import ./margins { Margins, is_centered }

pub const narrowest_border = 1 * 8
pub const widest_border = 12 * 8
pub const smallest_quilt = 12 * 8
pub const largest_quilt = 144 * 8

// These are finished lengths, in eighths.
pub type BorderWidth = Int where narrowest_border <= it <= widest_border
pub type QuiltSide = Int where smallest_quilt <= it <= largest_quilt

pub data Goal { width: QuiltSide, height: QuiltSide }
pub type Fit = even(BorderWidth) | to_size(Goal)
pub data Border { fit: Fit, fabric: FabricId }

// The difference is nothing, or enough for two strips.
pub spec fn can_border(length: Int, goal: Int, narrowest: Int) -> Bool {
  goal == length or goal - length >= 2 * narrowest
}

// The border round blocks that finish at this size, or none if the size can't be reached.
pub fn Fit.margins(self, width: Int, height: Int, narrowest: Size) -> Margins? {
  claim match self {
    :even(all) => result == Margins { left: all, right: all, top: all, bottom: all }
    :to_size(goal) => (result is not none)
      == (can_border(width, goal.width, narrowest) and can_border(height, goal.height, narrowest))
  }

  claim if self is :to_size(goal) and result is some(it) {
    is_centered(it)
      and it.left + width + it.right == goal.width
      and it.top + height + it.bottom == goal.height
  }

  match self {
    :even(all) => Margins.sharing(2 * all, 2 * all)
    :to_size(goal) => {
      (across, down) = (goal.width - width, goal.height - height)
      if [across, down].any(spare => spare != 0 and spare < 2 * narrowest) { return none }
      Margins.sharing(across, down)
    }
  }
}
