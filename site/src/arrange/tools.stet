// The bar that says which block is chosen, and has its buttons.
import icons { Icon }
import ../drawing/cloth { Thumbnail }
import ../icon_button { IconButton }
import ../records/block_form
import ../rules/block { Block }
import ../rules/inches
import ../state/document
import ../state/hand

pub view Tools() {
  <div class="tools" class.has-block={hand.chosen is not none} tabindex="-1">
    if hand.chosen is some(block) {
      <Chosen block={block}/>
      <div class="buttons">
        if hand.spot is not none { <div><PlacedButtons/></div> }
        <div>
          if hand.spot is not none {
            <IconButton
              label="Back to the basket"
              icon={icons.shopping_basket}
              disabled={hand.is_pinned}
              on.click={hand.take_off(block.id)}
            />
          }
          <IconButton label="Edit block" icon={icons.pencil} on.click={block_form.open(block.id)}/>
          <IconButton
            label="Put down"
            icon={icons.x}
            data-tip-keys="Esc"
            on.click={hand.choose(none)}
          />
        </div>
      </div>
    } else {
      <p class="muted">{hint()}</p>
    }
  </div>
}

fn hint() -> Str {
  quilt = document.quilt
  if quilt.blocks.is_empty() {
    return "Begin with Add block, and record each block that's brought in."
  }

  if quilt.layout.placed.is_empty() {
    return "Drag blocks in from the basket, or ask for a suggestion."
  }

  "Drag blocks to swap them. Choose one to turn it or pin it."
}

view Chosen(block: Block) {
  turn = hand.placed?.turn else :upright
  outline = block.outline.turned(turn)

  <span class="picture"><Thumbnail block={block} turn={turn}/></span>
  <p class="chosen" role="status">
    <strong>"{block.title()} by {block.maker}"</strong>
    if hand.is_carrying {
      <small class="prompt">"Now choose its spot on the quilt."</small>
    } else {
      <small>"{inches.show_size(outline.width, outline.height)}, {turn.label}"</small>
    }
  </p>
}

view PlacedButtons() {
  <IconButton
    label="Turn left"
    icon={icons.rotate_ccw}
    data-tip-keys="L"
    disabled={hand.is_pinned}
    on.click={hand.turn(:left)}
  />
  <IconButton
    label="Turn right"
    icon={icons.rotate_cw}
    data-tip-keys="R"
    disabled={hand.is_pinned}
    on.click={hand.turn(:right)}
  />
  <button
    class="ghost"
    aria-pressed={hand.is_carrying}
    disabled={hand.is_pinned}
    on.click={hand.toggle_moving()}
  >
    <Icon name={icons.move}/><span class="word">"Move"</span>
  </button>
  <button class="ghost" on.click={hand.toggle_pin()}>
    <Icon name={if hand.is_pinned { icons.pin_off } else { icons.pin }}/>
    <span class="word">
      if hand.is_pinned { "Unpin" } else { "Pin" }
    </span>
  </button>
}
