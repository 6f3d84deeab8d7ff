// The tests that `State.rules` puts to each change, by comparing the rows before and after it.
import server/saved_state { Tx }
import ../share/loan_status { Status }
import ../share/school_time { Slot, first_slot, today }
import ./cancellations
import ./clashes
import ./projection
import ./roles { Role }
import ./rows { Loan }
import ./schedule
import ./state { State }
import ./timetable { weekly_teacher }

fn is_by_principal(tx: Tx) -> Bool { tx.role >= Role.principal.rank() }

pub fn names_are_own(before: State, after: State, tx: Tx) -> Bool {
  is_by_principal(tx) or after.names.all_changes(before.names, (id, _, _) => id == tx.user_id)
}

pub fn setup_is_by_principal(before: State, after: State, tx: Tx) -> Bool {
  // A new table won't compile until it's listed here, so that someone decides who may change it.
  State {
    exam,
    bells,
    last_bell_change,
    classes,
    subjects,
    timetable,
    lost_days,
    make_up_days,
    names: _,
    counts: _,
    loans: _,
    notes: _,
    notices: _,
  } = after

  is_untouched = exam == before.exam
    and bells == before.bells
    and last_bell_change == before.last_bell_change
    and classes.all_changes(before.classes, (_, _, _) => false)
    and subjects.all_changes(before.subjects, (_, _, _) => false)
    and timetable.all_changes(before.timetable, (_, _, _) => false)
    and lost_days.all_changes(before.lost_days, (_, _, _) => false)
    and make_up_days.all_changes(before.make_up_days, (_, _, _) => false)

  is_untouched or is_by_principal(tx)
}

// The principal's changes may bring a count up to date, remove it with its subject, or clear it for
// a new term.
pub fn counts_are_own(before: State, after: State, tx: Tx) -> Bool {
  after.counts.all_changes(before.counts, (id, _, count) => {
    before.subjects.get(id)?.teacher_id == tx.user_id
      or (is_by_principal(tx) and count == projection.count_at(before, id, tx.now))
      or (count is none and (not after.subjects.has(id) or starts_new_term(before, after, tx)))
  })
}

// Once the exams have begun, nobody gives a count, and none is left when the next date is set.
pub fn counts_end_with_their_term(before: State, after: State, tx: Tx) -> Bool {
  if starts_new_term(before, after, tx) { return after.counts.all().keys().is_empty() }
  if not is_during_exams(before, tx) { return true }
  after.counts.all_changes(before.counts, (id, _, count) => {
    count is none or count == projection.count_at(before, id, tx.now)
  })
}

fn starts_new_term(before: State, after: State, tx: Tx) -> Bool {
  is_during_exams(before, tx) and after.exam != before.exam
}

// The mutations go by school_time.exams_have_begun. These rules judge that, so they don't call it.
fn is_during_exams(db: State, tx: Tx) -> Bool { db.exam is some(exam) and today(tx.now) >= exam }

// Counts go down by the present timetable and exam date, so each that a change to those affects has
// to start from now. There are no counts until there's an exam date.
pub fn what_was_taught_is_kept(before: State, after: State, tx: Tx) -> Bool {
  if before.exam is none { return true }
  next = before.next_slot(tx.now)
  (after.exam == before.exam or start_from(after, before.subjects.all().keys(), next))
    and after.timetable.all_changes(before.timetable, ((_, _, class_id), _, _) => {
      start_from(after, before.subjects.all_with_key(it => it.class, class_id).keys(), next)
    })
}

fn start_from(db: State, subject_ids: [Text], next: Slot) -> Bool {
  subject_ids.all(id => (db.counts.get(id)?.start else next) >= next)
}

// Once its date has come, one that's for some classes may only drop those that have been removed.
pub fn make_up_days_are_still_to_come(before: State, after: State, tx: Tx) -> Bool {
  after.make_up_days.all_changes(before.make_up_days, (date, was, _) => {
    if date > today(tx.now) { return true }
    was is some(day) and not day.class_ids.is_empty() and after.classes.all().keys().all(id => {
      schedule.weekday_for(after, id, date) == schedule.weekday_for(before, id, date)
    })
  })
}

// Only its bell, or the record of the last change of bells, can say that a period has begun.
pub fn periods_wait_for_their_bells(before: State, after: State, tx: Tx) -> Bool {
  change = after.last_bell_change else return true
  change == before.last_bell_change or change.next <= before.next_slot(tx.now)
}

pub fn make_up_days_have_no_new_clash(before: State, after: State, tx: Tx) -> Bool {
  clashes.new_on_make_up_day(before, after, after.next_slot(tx.now), tx.now) is none
}

pub fn reopened_days_have_no_clash(before: State, after: State, tx: Tx) -> Bool {
  after.lost_days.all_old_rows(before.lost_days, lost => {
    clashes.new_with_held_loan(before, after, lost, tx.now) is none
      and clashes.new_on_make_up_day(before, after, first_slot(lost.first_day), tx.now) is none
  })
}

pub fn notes_are_own(before: State, after: State, tx: Tx) -> Bool {
  after.notes.all_changes(before.notes, (key, _, _) => key.1 == tx.user_id)
}

// ## Loans
// In each of these, `was` is none for a new loan, and `saved` for one that's being removed.

// It goes by the weekly timetable that the day follows, so that a borrowed period can't be lent on.
pub fn lenders_own_the_period(before: State, after: State, tx: Tx) -> Bool {
  after.loans.all_changes(before.loans, (_, was, saved) => {
    loan = newly_accepted(was, saved) else return true
    weekday = schedule.weekday_for(before, loan.class_id, loan.slot.date)
    owner_id = weekly_teacher(before, weekday, loan.slot.period, loan.class_id)
    was?.status == :asked and owner_id == tx.user_id and loan.lender.teacher_id == tx.user_id
  })
}

pub fn periods_were_unlent(before: State, after: State) -> Bool {
  after.loans.all_changes(before.loans, (_, was, saved) => {
    loan = newly_accepted(was, saved) else return true
    schedule.loan_of(before, loan.class_id, loan.slot) is none
  })
}

fn newly_accepted(was: Loan?, saved: Loan?) -> Loan? {
  if saved?.status == :accepted and was?.status != :accepted { saved } else { none }
}

pub fn borrowers_ask_for_themselves(before: State, after: State, tx: Tx) -> Bool {
  after.loans.all_changes(before.loans, (_, was, saved) => {
    (none, some(loan)) = (was, saved) else return true
    subject = before.subjects.get(loan.borrower.subject_id) else return false
    wanted = before.subjects.get(loan.lender.subject_id) else return false
    subject.teacher_id == tx.user_id
      and subject.class_id == loan.class_id
      and wanted.teacher_id == loan.lender.teacher_id
      and wanted.class_id == loan.class_id
      and loan.borrower.teacher_id == tx.user_id
      and loan.lender.teacher_id != tx.user_id
  })
}

// Only asking and accepting are held up. A request or a loan that's already there can stay, or end.
pub fn new_loans_have_no_disabled_teacher(before: State, after: State, tx: Tx) -> Bool {
  after.loans.all_changes(before.loans, (_, was, saved) => {
    loan = (if was is none { saved } else { newly_accepted(was, saved) }) else return true
    tx.members.get(loan.lender.teacher_id)?.disabled != true
      and tx.members.get(loan.borrower.teacher_id)?.disabled != true
  })
}

pub fn loans_keep_their_terms(before: State, after: State) -> Bool {
  after.loans.all_changes(before.loans, (_, was, saved) => {
    earlier = was else return true
    loan = saved else return false
    loan == Loan { ..earlier, status: loan.status, changed_at: loan.changed_at }
  })
}

// Anyone's change may cancel a loan, by making it impossible.
pub fn loans_are_ended_by_their_teachers(before: State, after: State, tx: Tx) -> Bool {
  after.loans.all_changes(before.loans, (_, _, saved) => {
    loan = saved else return true
    match loan.status {
      :declined => loan.lender.teacher_id == tx.user_id
      :withdrawn | :given_back => loan.borrower.teacher_id == tx.user_id
      :asked | :accepted | :cancelled(_) => true
    }
  })
}

// `changed_at` says which loan was accepted last, so it's always the time of the latest step.
pub fn loans_only_move_on(before: State, after: State, tx: Tx) -> Bool {
  after.loans.all_changes(before.loans, (_, was, saved) => {
    loan = saved else return true
    is_next_step(was?.status, loan.status) and loan.changed_at == tx.now
  })
}

fn is_next_step(from: Status?, to: Status) -> Bool {
  match from {
    none => to is :asked | :cancelled(_)
    some(:asked) => to is :accepted | :declined | :withdrawn | :cancelled(_)
    some(:accepted) => to is :given_back | :cancelled(_)
    else => false
  }
}

// A change that accepts or declines one of a bundle's periods leaves none of them waiting.
pub fn bundles_are_answered_whole(before: State, after: State, tx: Tx) -> Bool {
  after.loans.all_changes(before.loans, (_, was, saved) => {
    (some(:asked), some(loan)) = (was?.status, saved) else return true
    (:accepted | :declined, some(bundle_id)) = (loan.status, loan.bundle_id) else return true
    has_none_waiting(after, bundle_id, after.next_slot(tx.now))
  })
}

fn has_none_waiting(db: State, bundle_id: Str, next: Slot) -> Bool {
  claim result == every id: Text {
    if db.loans.row(id) is some(loan) and loan.bundle_id == bundle_id and loan.status == :asked {
      loan.slot < next
    }
  }

  db.loans.all_with_key(it => it.unanswered, bundle_id).values().all(loan => loan.slot < next)
}

pub fn cancellations_are_needed(before: State, after: State, tx: Tx) -> Bool {
  after.loans.all_changes(before.loans, (_, was, saved) => {
    (some(earlier), some(:cancelled(reason))) = (was, saved?.status) else return true
    cancellations.reason_not_to_restore(after, earlier, tx.now) == reason
  })
}

pub fn loans_are_still_to_come(before: State, after: State, tx: Tx) -> Bool {
  after.loans.all_changes(before.loans, (_, _, saved) => {
    loan = saved else return true
    loan.slot >= before.next_slot(tx.now) and loan.slot >= after.next_slot(tx.now)
  })
}
