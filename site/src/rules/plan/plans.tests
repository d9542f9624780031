// What the tests of plans share.
import ../helpers { block_by, quilt_of }
import ../quilt { Quilt }
import ./pieces { Cut }
import ./plan { Plan }

pub fn sized(sizes: [(Int, Int)]) -> Quilt {
  quilt_of(2, 2, sizes.map(((width, height)) => block_by("Ruth", width: width, height: height)))
}

pub fn strips(plan: Plan) -> List<(Cut?, Cut?)> {
  plan.rows.flat_map(row => row.units.map(unit => (unit.below, unit.beside)))
}
