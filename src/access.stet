// Who may see and do what. Exports get their rows from these functions, and don't test the user
// themselves. One that's only for the principal says so by taking `Staff`.
import calls
import server/backend { User }
import server/private_rows
import ../share/names { ClassName }
import ../share/school_time { Slot }
import ./account
import ./lending
import ./roles
import ./rows { Loan, Subject }
import ./state { State }

pub fn is_principal(user: User) -> Bool { roles.with_rank(user.role) is :principal }

// Every teacher may see every class.
pub fn class_name(db: State, id: Str) -> ClassName {
  db.classes.get(id) else fail calls.not_found("That class has been removed.")
}

// Every teacher may see every subject.
pub fn subject(db: State, id: Str) -> Subject {
  db.subjects.get(id) else fail calls.not_found("That subject has been removed.")
}

// Only a subject's teacher may keep its count, or borrow for it.
pub fn own_subject(db: State, user: User, id: Str) -> Subject {
  found = subject(db, id)
  if found.teacher_id != user.id {
    teacher = account.name_of(db, found.teacher_id)
    fail calls.forbidden("{found.name} in {class_name(db, found.class_id)} is taught by {teacher}.")
  }

  found
}

pub fn is_party(loan: Loan, user_id: Str) -> Bool {
  loan.lender.teacher_id == user_id or loan.borrower.teacher_id == user_id
}

// Anyone but its two teachers is told that there's no such request.
fn own_loan(db: State, user_id: Str, id: Str) -> Loan {
  if db.loans.get(id) is some(loan) and is_party(loan, user_id) { return loan }
  fail calls.not_found("There's no such request.")
}

pub fn loan_as_lender(db: State, user_id: Str, id: Str) -> Loan {
  loan = own_loan(db, user_id, id)
  if loan.lender.teacher_id != user_id {
    fail calls.forbidden("Only the period's own teacher can answer that.")
  }

  loan
}

pub fn loan_as_borrower(db: State, user_id: Str, id: Str) -> Loan {
  loan = own_loan(db, user_id, id)
  if loan.borrower.teacher_id != user_id {
    fail calls.forbidden("Only the teacher who asked for the period can do that.")
  }

  loan
}

// A bundle's periods that are still waiting, with their ids. A stranger is told just what its
// teachers are once it's answered.
fn own_bundle(db: State, user_id: Str, id: Str, now: Moment) -> List<(Text, Loan)> {
  waiting = lending.waiting_in_bundle(db, id, now)
  if not waiting.is_empty() and waiting.all(((_, loan)) => is_party(loan, user_id)) {
    return waiting
  }

  fail calls.not_found("None of those periods is waiting any more.")
}

pub fn bundle_as_lender(db: State, user_id: Str, id: Str, now: Moment) -> List<(Text, Loan)> {
  waiting = own_bundle(db, user_id, id, now)
  if waiting.any(((_, loan)) => loan.lender.teacher_id != user_id) {
    fail calls.forbidden("Only the periods' own teacher can answer that.")
  }

  waiting
}

pub fn bundle_as_borrower(db: State, user_id: Str, id: Str, now: Moment) -> List<(Text, Loan)> {
  waiting = own_bundle(db, user_id, id, now)
  if waiting.any(((_, loan)) => loan.borrower.teacher_id != user_id) {
    fail calls.forbidden("Only the teacher who asked for the periods can do that.")
  }

  waiting
}

// A teacher sees every request that they've made or been sent.
pub fn loans_of(db: State, user: User) -> List<(Text, Loan)> {
  claim every (_, loan) in result {
    loan.lender.teacher_id == user.id or loan.borrower.teacher_id == user.id
  }

  db.loans.all_with_key(it => it.teacher, user.id).to_list()
}

// Everyone sees the loans that were accepted, since those are part of the timetable.
pub fn accepted_loans(db: State, since: Slot) -> List<Loan> {
  claim every loan in result { loan.status == :accepted }

  db.loans
    .all_by(it => it.open)
    .from(since.rank())
    .values()
    .filter(loan => loan.status == :accepted)
}

// What one of a loan's teachers wrote, which only the two of them may read.
pub fn note(db: State, user: User, loan_id: Str, author_id: Str) -> Text? {
  claim if result is not none {
    db.loans.row(loan_id) is some(loan)
      and (loan.lender.teacher_id == user.id or loan.borrower.teacher_id == user.id)
  }

  if not is_party(try db.loans.get(loan_id), user.id) { return none }
  stored = try db.notes.get((loan_id, author_id))
  stored.read(private_rows.read_as(loan_id))?.text
}
