// The notices on a teacher's first screen.
import server/backend { Now, User }
import ../share/loan_status { Status }
import ../share/school_time { Slot, today }
import ./access
import ./notices
import ./state { State }

// `note` is what the lender wrote when declining.
pub data Notice { key loan_id: Text, slot: Slot, status: Status, text: Text, note: Text? }

// A notice is shown until it's dismissed, or its period's day is over.
export query mine(user: User, db: State, now: Now) -> List<Notice> {
  unread = access.loans_of(db, user).filter(((id, loan)) => {
    loan.slot.date >= today(now) and db.notices.get((user.id, id)) == loan.status
  })

  unread.sorted_by(((_, loan)) => loan.slot).map(((id, loan)) => Notice {
    loan_id: id,
    slot: loan.slot,
    status: loan.status,
    text: notices.sentence(db, loan, user.id),
    note: access.note(db, user, id, loan.lender.teacher_id),
  })
}

// If the loan has changed again since `status` was shown, the newer notice stays.
export mutation dismiss(user: User, edit db: State, loan_id: Text, status: Status) {
  if db.notices.get((user.id, loan_id)) == status { db.notices.remove((user.id, loan_id)) }
}
