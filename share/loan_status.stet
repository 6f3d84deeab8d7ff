// Where a loan has got to.

// Why a period can't be lent, or can't stay lent.
pub type Obstacle =
  | begun
  | exam_time
  | period_lost
  | timetable_changed
  | teacher_changed
  | already_lent
  | borrower_busy
  | lender_not_counted
  | lender_cannot_spare

pub type Status =
  | asked
  | accepted
  | declined    // by the lender
  | withdrawn   // by the borrower, before an answer
  | given_back  // by the borrower, after it was accepted
  | cancelled(Obstacle)

pub fn Status.is_open(self) -> Bool { self is :asked | :accepted }
