// The sewing order, laid out to be printed and taken to the machine.
import icons { Icon }
import ../drawing/cloth { Swatch }
import ../drawing/top { QuiltTop }
import ../rules/cutting { CutList }
import ../rules/inches
import ../rules/layout { row_name }
import ../rules/steps
import ../state/document
import ./row_pieces { RowPieces }

pub view Sheet() {
  <div class="desk">
    if document.quilt.layout.placed.is_empty() {
      <p class="empty">"Place some blocks under Arrange, and their sewing order will be here."</p>
    } else {
      <article class="sheet">
        <Overview/>
        <CuttingLists/>
        for r, row in document.top.rows key r {
          <section class="part" id="row-{row_name(r)}">
            <h3>"Row {row_name(r)}"</h3>
            <RowPieces row={row} index={r}/>
            <Steps texts={steps.row_steps(document.top, r)}/>
          </section>
        }
        <section class="part" id="joining">
          <h3>"Join the rows"</h3>
          <Steps texts={steps.joining_steps(document.top)}/>
        </section>
        bordering = steps.border_steps(document.top)
        if not bordering.is_empty() {
          <section class="part" id="border">
            <h3>"Add the border"</h3>
            <Steps texts={bordering}/>
          </section>
        }
      </article>
    }
  </div>
}

view Overview() {
  (quilt, top) = (document.quilt, document.top)
  makers = quilt.makers().filter(maker => quilt.is_on_quilt(maker))

  <div class="overview">
    <div class="facts">
      <p class="kicker">"Sewing order"</p>
      <h2>
        if quilt.title.is_blank() { "Group quilt" } else { "{quilt.title}" }
      </h2>
      <p class="makers">"Pieced by {makers.join(", ")}"</p>
      <dl>
        <dt>"Finished size"</dt><dd>{inches.show_size(top.whole_width(), top.whole_height())}</dd>
        <dt>"Blocks"</dt><dd>"{quilt.layout.placed.size}, in {quilt.layout.rows} rows"</dd>
        <dt>"Seams"</dt><dd>"{inches.show(quilt.sewing.seam)} throughout"</dd>
      </dl>
      <p class="how">
        "Lay each row out as it's pictured before you sew. A block is upright when its numbered edge is at the top."
        if quilt.has_frames() {
          " A frame's sides, top and bottom are as pictured, with the block turned."
        }
      </p>
      <Cautions/>
      <button class="primary" on.click={Window.print()}><Icon name={icons.printer}/>"Print"</button>
    </div>
    <div
      class="picture"
      style.max-width="{26.0 * F64(top.whole_width()) / F64(top.whole_height())}rem"
    >
      <QuiltTop quilt={quilt} plan={top}/>
    </div>
  </div>
}

view Cautions() {
  (empty, flagged) = (document.quilt.layout.empty_spots().size, document.flagged.size)
  waiting = document.quilt.basket().map(block => "#{block.id}")
  turned = document.quilt.marked_but_turned().map(id => "#{id}")

  <ul class="cautions">
    if document.top.size_warning() is some(warning) { <li><strong>{warning}</strong></li> }
    if empty > 0 {
      <li>"Plain patches of filler take {empty.with_noun("empty spot", "empty spots")}."</li>
    }
    if flagged > 0 {
      <li>"The layout still has {flagged.with_noun("flag", "flags")}."</li>
    }
    if not turned.is_empty() {
      <li>"Marked to keep upright, but turned: {turned.join(", ")}."</li>
    }
    if not waiting.is_empty() { <li>"Left in the basket: {waiting.join(", ")}."</li> }
  </ul>
}

view CuttingLists() {
  live lists = cutting.lists(document.quilt, document.top)

  <div id="cutting">
    if @lists.is_empty() {
      <section class="part">
        <h3>"Cut the filler"</h3>
        <p>"There's nothing to cut. These blocks fit as they are."</p>
      </section>
    }
    for list in @lists { <CuttingList list={list}/> }
  </div>
}

fn heading(list: CutList) -> Str {
  uses = list.batches.flat_map(batch => batch.uses)
  if uses.all(use => use is :border(_)) { return "Cut the border" }
  if uses.any(use => use is :border(_)) {
    "Cut the filler and the border"
  } else {
    "Cut the filler"
  }
}

view CuttingList(list: CutList) {
  fabric = document.quilt.fabrics.get(list.fabric) else return
  yards = cutting.eighths_of_a_yard(list.batches)

  <section class="part">
    <h3>{heading(list)}</h3>
    <p class="yardage">
      <Swatch fabric={list.fabric}/>
      <span>
        "Allow "
        <strong>"{inches.mixed_number(yards)} yd of {fabric.name}"</strong>
        ", {inches.show(cutting.fabric_width)} wide. These sizes include the seams."
      </span>
    </p>
    <ul class="cuts">
      for i, batch in list.batches key i {
        <li>
          <span>
            "Cut {batch.uses.size} at "
            <strong>{inches.show_size(batch.short_side, batch.long_side)}</strong>
          </span>
          " "
          <small>"for {batch.purpose()}"</small>
        </li>
      }
    </ul>
  </section>
}

view Steps(texts: [Text]) {
  <ol class="steps">
    for i, text in texts key i { <li>{text}</li> }
  </ol>
}
