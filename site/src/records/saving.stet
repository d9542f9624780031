// What comes of saving a form, whether it's a block's or a fabric's.
import ../rules/fabric { Fabric }

pub type Saving<Id> = saved(Id) | refused(Refusal)

pub type Refusal =
  // What's typed in a field won't do, for this reason.
  | mistyped(Text)
  // Another tab has changed or deleted the form's own block or fabric.
  | changed_elsewhere
  // Another tab has changed or deleted this fabric, which was chosen for a block.
  | lost_fabric(Fabric)
  | no_numbers_left

// `noun` is what the form records, "block" or "fabric".
pub fn Refusal.message(self, noun: Str) -> Text {
  match self {
    :mistyped(reason) => reason
    :changed_elsewhere =>
      "This {noun} was changed or deleted in another tab. Cancel, and look at it again."
    :lost_fabric(lost) =>
      "{lost.name} was changed or deleted in another tab. Choose this {noun}'s fabrics again."
    :no_numbers_left => "This quilt has no numbers left for a new {noun}."
  }
}
