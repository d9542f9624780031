// A form holds its whole record as it was seen on opening, so saving it could take back what
// another tab has done since.
import ../rules/block { Block, FabricId }
import ../rules/fabric { Fabric }
import ../rules/quilt { Quilt }
import ../state/document
import ./saving { Saving }

// A form for a new block or fabric has seen `nothing`.
pub type Seen = nothing | block(Block) | fabric(FabricId, Fabric)

fn Seen.is_same_in(self, quilt: Quilt) -> Bool {
  match self {
    :nothing => true
    :block(block) => quilt.blocks.get(block.id) == block
    :fabric(id, fabric) => quilt.fabrics.get(id) == fabric
  }
}

// Makes the change to the newest saved quilt, unless that no longer has the record as it was seen.
pub fn change_if_same<Id: Owned>(
  seen: Seen,
  make_change: pure fn(edit Quilt) -> Saving<Id>,
) -> Saving<Id> {
  document.change(quilt => {
    if seen.is_same_in(quilt) {
      make_change(edit quilt)
    } else {
      Saving<Id>.refused(:changed_elsewhere)
    }
  })
}
