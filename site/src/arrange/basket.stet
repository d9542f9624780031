// The blocks that are waiting for a place.
import icons { Icon }
import ../drawing/arrow { Arrow, mark_in_words }
import ../drawing/cloth { Thumbnail }
import ../records/block_form
import ../rules/inches
import ../state/document
import ../state/hand
import ./drag

pub view Basket() {
  live waiting = document.quilt.basket()

  <section
    class="basket"
    id="basket"
    class.is-landing={drag.landing == some(:basket)}
    aria-label="Basket"
  >
    <div class="heading">
      <h2>"Basket " <small>"{@waiting.size}"</small></h2>
      <button class="small" on.click={block_form.open_new()}>
        <Icon name={icons.plus}/>"Add block"
      </button>
    </div>
    if document.quilt.blocks.is_empty() {
      <p class="muted">"Add each block as it's brought in, and it will wait here for its place."</p>
    } else if @waiting.is_empty() {
      <p class="muted">"Every block is on the quilt."</p>
    }
    <ul>
      for block in @waiting {
        <li>
          <button
            class="waiting plain"
            aria-label="{block.title()} by {block.maker}{mark_in_words(block)}"
            aria-pressed={hand.chosen?.id == block.id}
            on.pointerdown={drag.begin(block.id, event.handle)}
            on.click={if not drag.caused(event) { hand.toggle_choice(block.id) }}
          >
            <span class="picture">
              <Thumbnail block={block}/>
              if block.keeps_upright { <Arrow/> }
            </span>
            <strong>"#{block.id} {block.maker}"</strong>
            <small>{inches.show_size(block.outline.width, block.outline.height)}</small>
          </button>
        </li>
      }
    </ul>
  </section>
}
