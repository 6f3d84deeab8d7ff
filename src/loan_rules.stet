// What `State.rules` asks of each loan that a change adds, edits or removes. `was` is none for a
// new loan, and `saved` for one that's being removed.
import ../share/school_time { Slot }
import ./rows { Loan }
import ./state { State }
import ./timetable { weekly_teacher }

// A loan becomes accepted only by the hand of the teacher whom the weekly timetable gives that
// period to, and only if it was asked for.
pub fn is_lent_by_its_teacher(before: State, user_id: Str, was: Loan?, saved: Loan?) -> Bool {
  loan = saved else return true
  if loan.status != :accepted or was?.status == :accepted { return true }
  teacher_id = weekly_teacher(before, loan.slot.date.weekday(), loan.slot.period, loan.class_id)
  was?.status == :asked and teacher_id == user_id and loan.lender.teacher_id == user_id
}

pub fn is_asked_for_by_its_borrower(before: State, user_id: Str, was: Loan?, saved: Loan?) -> Bool {
  loan = saved else return true
  if was is not none { return true }
  subject = before.subjects.get(loan.borrower.subject_id) else return false
  subject.teacher_id == user_id
    and subject.class_id == loan.class_id
    and loan.borrower.teacher_id == user_id
    and loan.lender.teacher_id != user_id
}

pub fn keeps_its_terms(was: Loan?, saved: Loan?) -> Bool {
  earlier = was else return true
  loan = saved else return false
  loan == Loan { ..earlier, status: loan.status, changed_at: loan.changed_at }
}

// Anyone's change may cancel a loan, by making it impossible.
pub fn is_ended_by_its_teachers(user_id: Str, saved: Loan?) -> Bool {
  loan = saved else return true
  match loan.status {
    :declined => loan.lender.teacher_id == user_id
    :withdrawn | :given_back => loan.borrower.teacher_id == user_id
    :asked | :accepted | :cancelled(_) => true
  }
}

pub fn is_still_to_come(next: Slot, saved: Loan?) -> Bool {
  loan = saved else return true
  next <= loan.slot
}
