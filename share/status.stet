// Where a purchase stands on its way to being excused.
pub type Status =
  | listed     // Nobody has been asked about it.
  | asked      // The buyer is waiting for their partner's answer.
  | withdrawn  // The buyer asked, and thought better of it.
  | declined
  | granted
  | passed(pass_id: Text)  // The buyer has spent this pass on it.

pub fn Status.is_excused(self) -> Bool { self is :granted | :passed(_) }
