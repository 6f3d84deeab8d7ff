// The notices on a teacher's first screen.
import server/backend { Now, User }
import ../share/loan_status { Status }
import ../share/school_time { Slot, today }
import ./access
import ./notices
import ./rows { Loan }
import ./state { State }

// A notice may be about several of a bundle's loans, and `loan_id` then stands for them all.
// `note` is what the lender wrote when declining.
pub data Notice { key loan_id: Text, slot: Slot, status: Status, text: Text, note: Text? }

// A notice is shown until it's dismissed, or its last period's day is over.
export query mine(user: User, db: State, now: Now) -> List<Notice> {
  current = unread(db, user).filter(group => group.any(((_, it)) => it.slot.date >= today(now)))
  current.map(group => notice_of(db, user, group)).sorted_by(notice => notice.slot)
}

// The loans that a teacher has yet to read about. Those of a bundle that changed together are in
// one group.
fn unread(db: State, user: User) -> List<List<(Text, Loan)>> {
  var groups = Map<(Text, Int), List<(Text, Loan)>>()
  for (id, loan) in access.loans_of(db, user) {
    if db.notices.get((user.id, id)) != loan.status { continue }
    groups.get_or_insert((loan.bundle_id else id, loan.changed_at.ms()), []).push((id, loan))
  }

  groups.values()
}

fn notice_of(db: State, user: User, group: [(Text, Loan)]) -> Notice {
  // Only a declined loan has the lender's note.
  (id, loan) = group.first_where(((_, it)) => it.status is :declined) else group[0]
  Notice {
    loan_id: id,
    slot: loan.slot,
    status: loan.status,
    text: notices.summary(db, group.map(((_, it)) => copy it), user.id),
    note: access.note(db, user, id, loan.lender.teacher_id),
  }
}

// If the loan has changed again since `status` was shown, the newer notice stays.
export mutation dismiss(user: User, edit db: State, loan_id: Text, status: Status) {
  if db.notices.get((user.id, loan_id)) != status { return }
  with_it = unread(db, user).first_where(group => group.any(((id, _)) => id == loan_id)) else []
  for (id, _) in with_it { db.notices.remove((user.id, id)) }
  db.notices.remove((user.id, loan_id))
}
