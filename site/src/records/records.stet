// The screen that lists the circle's blocks and makers.
import ../state/document
import ./register { Register }

pub view Records() {
  <div class="records">
    <section aria-label="Blocks">
      <h2>"Blocks " <small>"{document.quilt.blocks.size}"</small></h2>
      <Register/>
    </section>
    <aside>
      <Makers/>
    </aside>
  </div>
}

view Makers() {
  quilt = document.quilt
  makers = quilt.makers()

  <section aria-label="Makers">
    <h2>"Makers " <small>"{makers.size}"</small></h2>
    if makers.is_empty() {
      <p class="muted">"They're listed here as their blocks come in."</p>
    }
    <ul>
      for maker in makers {
        brought = quilt.blocks.count((_, block) => block.maker == maker)
        spots = quilt.spots_of(maker)
        inside = spots.count(spot => quilt.layout.is_inside(spot))
        <li class="maker">
          <strong>{maker}</strong>
          <small>"{spots.size} of {brought} placed, {inside} inside"</small>
        </li>
      }
    </ul>
  </section>
}
