// What the tests of suggestions share.
import ../helpers { with_marks }
import ../quilt { Quilt }
import ./search { Search }

// A search that has taken its steps. Tests of its start or its steps stop here, since `finish`
// could make up for a fault in those.
pub fn searched(quilt: Quilt, steps: Int = 400, seed: Int = 7) -> Search {
  var search = Search(quilt, seed)
  for step in 0..steps { search.step(F64(step) / F64(steps)) }
  search
}

// What the page suggests, in fewer steps.
pub fn suggested(quilt: Quilt, steps: Int = 400, seed: Int = 7) -> Quilt {
  var search = searched(quilt, steps: steps, seed: seed)
  search.finish()
  search.best
}

// Marks the blocks in order of number, for as long as there are answers.
pub fn marked(quilt: Quilt, marks: [Bool]) -> Quilt {
  with_marks(quilt, quilt.blocks.keys().filter(id => marks.get(id - 1) == true))
}

// These are nearly one size, so that which of them come in decides whether a size is reached.
pub type NearSide = Int where 96 <= it <= 104
pub data Offer { is_ruths: Bool, width: NearSide, height: NearSide, keeps_upright: Bool }
