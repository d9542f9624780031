// The bar that says which block is chosen, and has its buttons.
import icons { Icon }
import ../drawing/cloth { Thumbnail }
import ../records/block_form
import ../rules/block { Block, BlockId }
import ../rules/inches
import ../state/document
import ../state/hand

pub view Tools() {
  <div class="tools" class.has-block={hand.chosen is not none} tabindex="-1">
    if hand.chosen is some(block) {
      <Chosen block={block}/>
      <div class="buttons">
        if hand.spot is not none { <PlacedButtons id={block.id}/> }
        <button
          class="ghost icon"
          aria-label="Edit block"
          data-tip="Edit block"
          on.click={block_form.open(block.id)}
        >
          <Icon name={icons.pencil}/>
        </button>
        <button
          class="ghost icon"
          aria-label="Put down"
          data-tip="Put down"
          data-tip-keys="Esc"
          on.click={hand.choose(none)}
        >
          <Icon name={icons.x}/>
        </button>
      </div>
    } else {
      <p class="muted">{hint()}</p>
    }
  </div>
}

fn hint() -> Str {
  quilt = document.quilt
  if quilt.blocks.is_empty() {
    return "Begin with Add block, and record each block that's brought in."
  }

  if quilt.layout.placed.is_empty() {
    return "Drag blocks in from the basket, or ask for a suggestion."
  }

  "Drag blocks to swap them. Choose one to turn it or pin it."
}

view Chosen(block: Block) {
  turn = hand.placed?.turn else :upright
  outline = block.outline.turned(turn)

  <span class="picture"><Thumbnail block={block} turn={turn}/></span>
  <p class="chosen" role="status">
    <strong>"{block.title()} by {block.maker}"</strong>
    if hand.is_carrying {
      <small class="prompt">"Now choose its spot on the quilt."</small>
    } else {
      <small>"{inches.show_size(outline.width, outline.height)}, {turn.label}"</small>
    }
  </p>
}

view PlacedButtons(id: BlockId) {
  <button
    class="ghost icon"
    aria-label="Turn left"
    data-tip="Turn left"
    data-tip-keys="L"
    disabled={hand.is_pinned}
    on.click={hand.turn(:left)}
  >
    <Icon name={icons.rotate_ccw}/>
  </button>
  <button
    class="ghost icon"
    aria-label="Turn right"
    data-tip="Turn right"
    data-tip-keys="R"
    disabled={hand.is_pinned}
    on.click={hand.turn(:right)}
  >
    <Icon name={icons.rotate_cw}/>
  </button>
  <button
    class="ghost"
    aria-pressed={hand.is_carrying}
    disabled={hand.is_pinned}
    on.click={hand.toggle_moving()}
  >
    <Icon name={icons.move}/><span class="word">"Move"</span>
  </button>
  <button class="ghost" on.click={hand.toggle_pin()}>
    <Icon name={if hand.is_pinned { icons.pin_off } else { icons.pin }}/>
    <span class="word">
      if hand.is_pinned { "Unpin" } else { "Pin" }
    </span>
  </button>
  <button
    class="ghost icon"
    aria-label="Back to the basket"
    data-tip="Back to the basket"
    disabled={hand.is_pinned}
    on.click={hand.take_off(id)}
  >
    <Icon name={icons.shopping_basket}/>
  </button>
}
