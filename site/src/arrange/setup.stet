// The quilt's size in blocks, and how it's to be sewn.
import widgets/toasts
import ../rules/inches
import ../rules/layout { Lines, fewest_lines, most_lines }
import ../state/document

const seams: List<Int> = [2, 3, 4]
const strip_widths: List<Int> = [2, 4, 6, 8]
const frame_widths: List<Int> = [4, 8, 12, 16]

// A saved copy may have a size that isn't usually offered.
fn with_current(usual: [Int], current: Int) -> List<Int> {
  (usual.filter(size => size != current) + [current]).sorted()
}

fn resize(rows: Lines, columns: Lines) {
  before = document.quilt.layout.placed.size
  if not document.change(quilt => quilt.resize(rows, columns)) {
    return toasts.show("A pinned block would be cut off. Unpin it first.", kind: :warning)
  }

  dropped = before - document.quilt.layout.placed.size
  if dropped > 0 {
    toasts.show("{dropped.with_noun("block", "blocks")} went back to the basket.")
  }
}

pub view Setup(edit shows_names: Bool) {
  quilt = document.quilt
  (rows, columns) = (quilt.layout.rows, quilt.layout.columns)

  <section class="setup" aria-label="Setup">
    <h2>"Setup"</h2>
    <LineCount label="Rows" count={rows} on.pick={resize(value, columns)}/>
    <LineCount label="Columns" count={columns} on.pick={resize(rows, value)}/>
    <label>
      "Seam allowance"
      <select value={quilt.sewing.seam} on.change={document.change(it => it.sewing.seam = value)}>
        for seam in with_current(seams, quilt.sewing.seam) {
          <option value={seam}>{inches.show(seam)}</option>
        }
      </select>
    </label>
    <label>
      "Thinnest strip"
      <select
        value={quilt.sewing.narrowest_strip}
        on.change={document.change(it => it.sewing.narrowest_strip = value)}
      >
        for width in with_current(strip_widths, quilt.sewing.narrowest_strip) {
          <option value={width}>{inches.show(width)}</option>
        }
      </select>
    </label>
    <label class="roomy">
      "Filler"
      <select value={quilt.filler} on.change={document.change(it => it.choose_filler(value))}>
        for id, fabric in quilt.fabrics key id { <option value={id}>{fabric.name}</option> }
      </select>
    </label>
    <label class="roomy">
      "Frames"
      <select value={quilt.frames} on.change={document.change(it => it.frames = value)}>
        <option value={0}>"None"</option>
        for width in frame_widths { <option value={width}>{inches.show(width)}</option> }
      </select>
    </label>
    <label class="names">
      <input type="checkbox" role="switch" checked={edit @shows_names}/>"Show name tags"
    </label>
    <button
      class="small"
      disabled={quilt.layout.placed.all((_, placed) => placed.is_pinned)}
      on.click={document.change(it => it.clear_unpinned())}
    >
      "Take down unpinned blocks"
    </button>
  </section>
}

view LineCount(label: Str, count: Lines, on.pick: Lines) {
  <label>
    {label}
    <select value={count} on.change={on.pick(value)}>
      for choice in fewest_lines..=most_lines { <option value={choice}>"{choice}"</option> }
    </select>
  </label>
}
