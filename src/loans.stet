// Asking for one period, and all that the two teachers can do after that.
import calls
import server/backend { Tx, User }
import server/private_rows { Private }
import ../share/loan_status { Status }
import ../share/names { NoteText }
import ./access
import ./account
import ./asking { Wish }
import ./loan_text
import ./rows { Loan, Note, Party }
import ./schedule
import ./state { State }

export mutation ask(user: User, edit db: State, edit tx: Tx, wish: Wish, note: NoteText?) -> Text {
  // The request, and so its note, goes to the teacher whom the form named.
  claim if succeeds {
    db.loans.row(result)?.lender
      == Party { subject_id: wish.lender_id, teacher_id: wish.teacher_id }
  }

  request = asking.request_for_wish(db, user, wish, tx.now)
  refuse_change_of_hands(db, wish)
  if asking.is_repeat(db, request) { fail calls.invalid("You've already asked for that period.") }
  refuse_problem(db, tx, request)

  id = tx.new_id()
  db.loans.insert(id, request)
  save_note(edit db, tx, id, note)
  id
}

fn refuse_change_of_hands(db: State, wish: Wish) {
  subject = access.subject(db, wish.lender_id)
  if subject.teacher_id == wish.teacher_id { return }
  teacher = account.name_of(db, subject.teacher_id)
  fail calls.invalid(
    "Nothing was sent. {subject.name} has changed hands, and {teacher} now has it."
  )
}

export mutation accept(edit db: State, edit tx: Tx, id: Text) {
  request = lone_request(db, tx, id)
  refuse_problem(db, tx, request)
  db.loans.put(id, Loan { ..request, status: :accepted, changed_at: tx.now })
}

export mutation decline(edit db: State, edit tx: Tx, id: Text, note: NoteText?) {
  request = lone_request(db, tx, id)
  db.loans.put(id, Loan { ..request, status: :declined, changed_at: tx.now })
  save_note(edit db, tx, id, note)
}

// A request that's waiting for this user's answer, and can be answered by itself.
fn lone_request(db: State, tx: Tx, id: Str) -> Loan {
  request = access.loan_as_lender(db, tx.user_id, id)
  check_status(db, request, :asked, tx.user_id, tx.now)
  if request.bundle_id is not none {
    fail calls.invalid("That period was asked for with others. Answer them together.")
  }

  request
}

export mutation withdraw(edit db: State, edit tx: Tx, id: Text) {
  request = access.loan_as_borrower(db, tx.user_id, id)
  check_status(db, request, :asked, tx.user_id, tx.now)
  db.loans.put(id, Loan { ..request, status: :withdrawn, changed_at: tx.now })
}

export mutation give_back(edit db: State, edit tx: Tx, id: Text) {
  return_period(edit db, tx.user_id, id, tx.now)
}

pub fn return_period(edit db: State, user_id: Str, id: Str, now: Moment) {
  loan = access.loan_as_borrower(db, user_id, id)
  check_status(db, loan, :accepted, user_id, now)
  if schedule.has_other_class(db, loan.lender.teacher_id, loan.class_id, loan.slot) {
    lender = account.name_of(db, loan.lender.teacher_id)
    fail calls.invalid("{lender} has taken another class in that period, so can't have it back.")
  }

  db.loans.put(id, Loan { ..loan, status: :given_back, changed_at: now })
}

fn refuse_problem(db: State, tx: Tx, request: Loan) {
  if asking.problem_with_one(db, tx.members, request, tx.user_id, tx.now) is some(problem) {
    fail calls.invalid(problem)
  }
}

// A screen may be out of date, so this says what has happened to the loan since.
fn check_status(db: State, loan: Loan, expected: Status, reader_id: Str, now: Moment) {
  if loan.status != expected { fail calls.invalid(what_happened(db, loan, reader_id)) }
  if loan.slot < db.next_slot(now) {
    fail calls.invalid(loan_text.explain(db, loan, :begun, reader_id))
  }
}

pub fn what_happened(db: State, loan: Loan, reader_id: Str) -> Text {
  match loan.status {
    :asked => "That request hasn't been answered yet."
    :accepted => "That request has already been accepted."
    :declined => "That request has already been declined."
    :withdrawn => "That request has been withdrawn."
    :given_back => "That period has been given back."
    :cancelled(reason) =>
      "That has been cancelled. {loan_text.explain(db, loan, reason, reader_id)}"
  }
}

pub fn save_note(edit db: State, tx: Tx, loan_id: Str, note: NoteText?) {
  text = note else return
  db.notes.put((loan_id, tx.user_id), Private(loan_id, Note { text }))
}
