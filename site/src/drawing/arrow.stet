// The arrow on a block that's marked to keep upright. It points to the block's own top.
import icons { Icon }
import ../rules/block { Block, Side, Turn }

pub view Arrow(turn: Turn = :upright) {
  <span class="arrow points-{Side.top.after(turn).name}"><Icon name={icons.arrow_up}/></span>
}

// What the arrow says, for the end of a button's label.
pub fn mark_in_words(block: Block) -> Str {
  if block.keeps_upright { ", marked to keep upright" } else { "" }
}
