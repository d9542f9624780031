// The quilt's size in blocks, and how it's to be sewn.
import widgets/toasts
import ../field { LengthField }
import ../rules/border { Fit, Goal, largest_quilt, narrowest_border, smallest_quilt, widest_border }
import ../rules/inches
import ../rules/layout { Lines, fewest_lines, most_lines }
import ../rules/plan/plan
import ../rules/quilt { Quilt }
import ../state/document

const seams: List<Int> = [2, 3, 4]
const strip_widths: List<Int> = [2, 4, 6, 8]
const frame_widths: List<Int> = [4, 8, 12, 16]

// A saved copy may have a size that isn't usually offered.
fn with_current(usual: [Int], current: Int) -> List<Int> {
  (usual.filter(size => size != current) + [current]).sorted()
}

fn resize(rows: Lines, columns: Lines) {
  before = document.quilt.layout.placed.size
  if not document.change(quilt => quilt.resize(rows, columns)) {
    return toasts.show("A pinned block would be cut off. Unpin it first.", kind: :warning)
  }

  dropped = before - document.quilt.layout.placed.size
  if dropped > 0 {
    toasts.show("{dropped.with_noun("block", "blocks")} went back to the basket.")
  }
}

pub view Setup(edit shows_names: Bool) {
  quilt = document.quilt
  (rows, columns) = (quilt.layout.rows, quilt.layout.columns)

  <section class="setup" aria-label="Setup">
    <h2>"Setup"</h2>
    <LineCount label="Rows" count={rows} on.pick={resize(value, columns)}/>
    <LineCount label="Columns" count={columns} on.pick={resize(rows, value)}/>
    <label>
      "Seam allowance"
      <select value={quilt.sewing.seam} on.change={document.change(it => it.sewing.seam = value)}>
        for seam in with_current(seams, quilt.sewing.seam) {
          <option value={seam}>{inches.show(seam)}</option>
        }
      </select>
    </label>
    <label>
      "Thinnest strip"
      <select
        value={quilt.sewing.narrowest_strip}
        on.change={document.change(it => it.sewing.narrowest_strip = value)}
      >
        for width in with_current(strip_widths, quilt.sewing.narrowest_strip) {
          <option value={width}>{inches.show(width)}</option>
        }
      </select>
    </label>
    <label class="roomy">
      "Filler"
      <select value={quilt.filler} on.change={document.change(it => it.choose_filler(value))}>
        for id, fabric in quilt.fabrics key id { <option value={id}>{fabric.name}</option> }
      </select>
    </label>
    <label class="roomy">
      "Frames"
      <select value={quilt.frames} on.change={document.change(it => it.frames = value)}>
        <option value={0}>"None"</option>
        for width in frame_widths { <option value={width}>{inches.show(width)}</option> }
      </select>
    </label>
    <BorderSetup/>
    <label class="names">
      <input type="checkbox" role="switch" checked={edit @shows_names}/>"Show name tags"
    </label>
    <button
      class="small"
      disabled={quilt.layout.placed.all((_, placed) => placed.is_pinned)}
      on.click={document.change(it => it.clear_unpinned())}
    >
      "Take down unpinned blocks"
    </button>
  </section>
}

view LineCount(label: Str, count: Lines, on.pick: Lines) {
  <label>
    {label}
    <select value={count} on.change={on.pick(value)}>
      for choice in fewest_lines..=most_lines { <option value={choice}>"{choice}"</option> }
    </select>
  </label>
}

table BorderKind | label: Str {
  no_border      | "None"
  even           | "Even"
  to_size        | "To a size"
}

fn border_kind(quilt: Quilt) -> BorderKind {
  match quilt.border?.fit {
    none => :no_border
    some(:even(_)) => :even
    some(:to_size(_)) => :to_size
  }
}

// A size starts as the one that the quilt has.
fn first_fit(kind: BorderKind, quilt: Quilt) -> Fit? {
  top = plan.plan(quilt)
  match kind {
    :no_border => none
    :even => Fit.even(3 * 8)
    :to_size => Fit.to_size(Goal {
      width: top.whole_width().clamp(smallest_quilt, largest_quilt),
      height: top.whole_height().clamp(smallest_quilt, largest_quilt),
    })
  }
}

// The side that isn't given is the newest quilt's, since another tab may have changed it.
fn ask_for(width: Int? = none, height: Int? = none) {
  document.change(quilt => {
    goal = quilt.goal() else return
    quilt.choose_border(:to_size(Goal {
      width: width else goal.width,
      height: height else goal.height,
    }))
  })
}

view BorderSetup() {
  quilt = document.quilt

  <label class="roomy">
    "Border"
    <select
      value={border_kind(quilt)}
      on.change={document.change(it => it.choose_border(first_fit(value, it)))}
    >
      for kind in BorderKind.all { <option value={kind.name}>{kind.label}</option> }
    </select>
  </label>
  if quilt.border is some(chosen) {
    match chosen.fit {
      :even(width) => <BorderLength
        id="border-width"
        label="Border width"
        length={width}
        least={narrowest_border}
        most={widest_border}
        on.enter={document.change(it => it.choose_border(:even(value)))}
      />
      :to_size(goal) => {
        <BorderLength
          id="finished-width"
          label="Finished width"
          length={goal.width}
          least={smallest_quilt}
          most={largest_quilt}
          on.enter={ask_for(width: value)}
        />
        <BorderLength
          id="finished-height"
          label="Finished height"
          length={goal.height}
          least={smallest_quilt}
          most={largest_quilt}
          on.enter={ask_for(height: value)}
        />
      }
    }
    <label class="roomy">
      "Border fabric"
      <select
        value={chosen.fabric}
        on.change={document.change(it => it.choose_border_fabric(value))}
      >
        for id, fabric in quilt.fabrics key id { <option value={id}>{fabric.name}</option> }
      </select>
    </label>
  }
}

// One of the border's lengths, which is taken on Enter or on leaving its field, unless it's
// refused.
view BorderLength(id: HtmlName, label: Str, length: Int, least: Int, most: Int, on.enter: Int) {
  var typed = inches.mixed_number(length)
  var problem: Text? = none

  // Undo, or another tab, can change the length too.
  task follow {
    restart on length

    (@typed, @problem) = (inches.mixed_number(length), none)
  }

  fn enter() {
    @problem = inches.length_problem(@typed, least, most)
    if @problem is none and inches.parse(@typed) is some(entered) { on.enter(entered) }
  }

  <div class="length">
    <LengthField id={id} label={label} typed={edit @typed} problem={@problem} on.change={enter()}/>
  </div>
}
