// Where a purchase stands on its way to being excused.
pub type Status =
  | listed     // Nobody has been asked about it.
  | asked      // The buyer is waiting for their partner's answer.
  | withdrawn  // The buyer asked, and thought better of it.
  | declined
  | granted
  | passed(pass_id: Text)  // The buyer has spent this pass on it.

pub fn Status.is_excused(self) -> Bool {
  // The rules, the score and the page all call this, so only this claim would notice a slip in it.
  // Asking isn't enough: a purchase is unexcused until it's granted or a pass is spent on it.
  claim result == (self is not :listed | :asked | :withdrawn | :declined)

  self is :granted | :passed(_)
}
