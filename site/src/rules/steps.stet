// The sewing order, in words.
import ./inches
import ./layout { row_name }
import ./plan { Cut, Plan, Unit, with_seams }

// Strips go under the blocks first, since a strip beside a block runs the row's whole height.
pub fn row_steps(plan: Plan, index: Size) -> List<Text> {
  row = plan.rows[index]
  var steps = List<Text>(), pieces = List<Text>()
  for unit in row.units {
    pieces.push(name_of(unit))
    if unit.below is some(cut) { steps.push("Sew a {strip(cut)} below {name_of(unit)}.") }

    if unit.beside is some(cut) { pieces.push(strip(cut)) }
  }

  // Seams that are pressed in opposite ways lie flat where two rows meet.
  way = if index % 2 == 0 { "left" } else { "right" }
  steps.push("Join from left to right: {pieces.join(", ")}.")
  steps.push("Press the seams to the {way}. The row should measure {raw_size(plan, row.height)}.")
  steps
}

pub fn joining_steps(plan: Plan) -> List<Text> {
  var steps = List.filled_by(
    plan.rows.size - 1,
    r => "Sew row {row_name(r + 1)} to the bottom of row {row_name(r)}.",
  )
  steps.push("Press the long seams down. The top should measure {raw_size(plan, plan.height())}.")
  steps
}

fn raw_size(plan: Plan, height: Int) -> Text {
  inches.show_size(with_seams(plan.width, plan.sewing), with_seams(height, plan.sewing))
}

fn name_of(unit: Unit) -> Text {
  placed = unit.placed
    else return "plain patch ({inches.show(unit.size.width)} wide, {inches.show(unit.size.height)} tall)"
  "#{placed.block}"
}

// The short side comes first, as it does in the cutting list.
fn strip(cut: Cut) -> Text {
  "{inches.show_size(min(cut.width, cut.height), max(cut.width, cut.height))} strip"
}
