// A cancelled loan or a cleared count can't be brought back. So before someone makes a change, the
// page asks here which accepted loans it would cancel, or how many counts it would clear. Nothing
// is saved.
import time { Date }
import server/backend { Now, Staff, User }
import ../share/lost_days { LostDays }
import ../share/outlook { PeriodCount }
import ../share/wording { slot_text }
import ./access
import ./account
import ./calendar
import ./cancellations
import ./lending
import ./loan_text
import ./loans
import ./make_up_days
import ./progress
import ./rows { Loan, Subject }
import ./state { State }
import ./subjects
import ./term
import ./weekly { Cell }

pub type Proposal =
  | add_lost_days(LostDays)
  | remove_lost_days(id: Text)
  | add_make_up_day(make_up_days.Details)
  | remove_make_up_day(Date)
  | move_exam(Date)
  | assign(cell: Cell, subject_id: Text?)
  | hand_over(subject_id: Text, teacher_id: Text)
  | remove_subject(id: Text)

// allow(mass-assignment): the principal chooses every field of the row.
export query of_proposal(_: Staff, db: State, now: Now, proposal: Proposal) -> List<Text> {
  cancelled_by(db, proposal, now)
}

pub fn cancelled_by(db: State, proposal: Proposal, now: Moment) -> List<Text> {
  var trial = copy db
  apply(edit trial, proposal, now)
  cancelled_in(db, trial, now)
}

fn apply(edit trial: State, proposal: Proposal, now: Moment) {
  match proposal {
    :add_lost_days(lost) => calendar.lose_days(edit trial, "trial", lost, now)
    :remove_lost_days(id) => calendar.reopen_days(edit trial, id, now)
    :add_make_up_day(details) => make_up_days.add_day(edit trial, details, now)
    :remove_make_up_day(date) => make_up_days.remove_day(edit trial, date, now)
    :move_exam(date) => term.move_exam(edit trial, date, now)
    :assign(cell, subject_id) => weekly.place(edit trial, cell, subject_id, now)
    :hand_over(id, teacher_id) => {
      subject = access.subject(trial, id)
      subjects.save_over(edit trial, id, Subject { ..subject, teacher_id }, now)
    }
    :remove_subject(id) => subjects.remove_with_periods(edit trial, id, now)
  }
}

export query counts_cleared(_: Staff, db: State, now: Now, exam: Date) -> Int {
  var trial = copy db

  // allow(lost-edit): this is a dry run.
  term.move_exam(edit trial, exam, now)
  db.counts.size() - trial.counts.size()
}

export query of_count(
  user: User,
  db: State,
  now: Now,
  subject_id: Text,
  periods: PeriodCount,
) -> List<Text> {
  _ = access.own_subject(db, user, subject_id)
  var trial = copy db
  progress.save_count(edit trial, subject_id, periods, now)
  cancelled_in(db, trial, now)
}

export query of_giving_back(user: User, db: State, now: Now, id: Text) -> List<Text> {
  var trial = copy db
  loans.return_period(edit trial, user.id, id, now)
  cancelled_in(db, trial, now)
}

fn cancelled_in(db: State, take trial: State, now: Moment) -> List<Text> {
  // allow(lost-edit): this is a dry run.
  cancellations.cancel_impossible_loans(edit trial, now)
  lending.open_loans(db, now).filter_map(((id, loan)) => {
    is_cancelled = trial.loans.get(id)?.status is some(:cancelled(_))
    if loan.status == :accepted and is_cancelled { some(describe(db, loan)) } else { none }
  })
}

fn describe(db: State, loan: Loan) -> Text {
  borrower = account.name_of(db, loan.borrower.teacher_id)
  "{loan_text.class_name(db, loan)} on {slot_text(loan.slot)}, lent to {borrower}"
}
