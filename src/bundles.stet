// Asking for several periods at once. Those of one lending subject form a bundle, which is
// answered in one step. Each period is a loan of its own, so every rule for a loan covers it.
import calls
import server/backend { Now, Tx, User }
import server/http
import server/members { Members }
import ../share/loan_status { Status }
import ../share/names { NoteText }
import ../share/wording { slot_text }
import ./access
import ./asking { Pick }
import ./borrowing { Effect }
import ./loans
import ./rows { Loan }
import ./schedule
import ./state { State, database }
import ./subjects

// A refusal has the code "plan_is_stale" if a fresh plan would get past it.
export mutation send(
  user: User,
  edit db: State,
  edit tx: Tx,
  subject_id: Text,
  picks: List<Pick>,
  note: NoteText?,
) {
  // Each request, and so its note, goes to the teacher whom the plan named for that period.
  claim every id: Text {
    if db.loans.row(id) is some(loan) and not (old db).loans.has(id) { is_picked(loan, picks) }
  }

  requests = asking.requests_for_plan(db, user, subject_id, picks, tx.now)
  if requests.is_empty() { fail calls.invalid("Tick at least one period.") }
  if asking.problem_with_plan(db, tx.members, requests, user.id, tx.now) is some(problem) {
    fail calls.invalid(problem).with_code("plan_is_stale")
  }

  for (id, request) in bundled(db, edit tx, requests) {
    invariant every it: Text {
      db.loans.row(it) == (old db).loans.row(it)
        or ((old db).loans.row(it) is none
          and db.loans.row(it) is some(loan)
          and loan.status == :asked
          and is_picked(loan, picks)
          and loan.slot >= db.next_slot(tx.now))
    }

    db.loans.insert(id, request)
    loans.save_note(edit db, tx, id, note)
  }
}

spec fn is_picked(loan: Loan, picks: [Pick]) -> Bool {
  picks.any(pick => {
    pick.slot == loan.slot
      and pick.lender_id == loan.lender.subject_id
      and pick.teacher_id == loan.lender.teacher_id
  })
}

// Gives each request an id and a bundle. New ids come in sequence, so a gap would tell a lender
// what else was asked. That's why every subject of the class takes one, even if it isn't asked.
fn bundled(db: State, edit tx: Tx, requests: [Loan]) -> List<(Text, Loan)> {
  claim every (_, loan) in result {
    requests.any(it => loan == Loan { ..it, bundle_id: loan.bundle_id })
  }

  class_id = requests.first()?.class_id else return []
  var rows = List<(Text, Loan)>()
  for lender_id in subjects.ids_in_class(db, class_id) {
    bundle_id = tx.new_id()
    for number, request in requests.filter(it => it.lender.subject_id == lender_id) {
      rows.push(("{bundle_id}-{number}", Loan { ..request, bundle_id }))
    }
  }

  rows
}

// Lends the periods whose ids are `ticked`, and declines the rest.
export mutation answer(
  edit db: State,
  edit tx: Tx,
  bundle_id: Text,
  ticked: List<Text>,
  note: NoteText?,
) {
  to_lend = ticked_requests(db, tx.user_id, bundle_id, ticked)
  if asking.problem_with_several(db, tx.members, to_lend, tx.user_id, tx.now) is some(problem) {
    fail calls.invalid(problem)
  }

  waiting = access.bundle_as_lender(db, tx.user_id, bundle_id, tx.now)
  for done, (id, request) in waiting {
    invariant every (it, _) in waiting[..done] { db.loans.row(it)?.status != :asked }
    invariant every it: Text {
      db.loans.row(it) == (old db).loans.row(it)
        or (db.loans.row(it) is some(loan)
          and loan.bundle_id == bundle_id
          and loan.slot >= db.next_slot(tx.now)
          and (loan.status == :declined
            or (loan.status == :accepted and was_free(old db, tx.members, loan))))
    }

    status: Status = if ticked.has(id) { :accepted } else { :declined }
    db.loans.put(id, Loan { ..request, status, changed_at: tx.now })
    if status is :declined { loans.save_note(edit db, tx, id, note) }
  }
}

spec fn was_free(before: State, accounts: Members, loan: Loan) -> Bool {
  schedule.loan_of(before, loan.class_id, loan.slot) is none
    and accounts.get(loan.lender.teacher_id)?.disabled != true
    and accounts.get(loan.borrower.teacher_id)?.disabled != true
}

// To withdraw just one of its periods, call `loans.withdraw`.
export mutation withdraw(edit db: State, edit tx: Tx, bundle_id: Text) {
  for (id, request) in access.bundle_as_borrower(db, tx.user_id, bundle_id, tx.now) {
    invariant every it: Text {
      db.loans.row(it) == (old db).loans.row(it)
        or (db.loans.row(it) is some(loan)
          and loan.status == :withdrawn
          and loan.slot >= db.next_slot(tx.now))
    }

    db.loans.put(id, Loan { ..request, status: :withdrawn, changed_at: tx.now })
  }
}

// Either the `effect` of lending some of a bundle's periods together, or what's in the way.
pub data Forecast { effect: Effect?, problem: Text? }

export query preview(
  user: User,
  http_request: http.Request,
  now: Now,
  bundle_id: Text,
  ticked: List<Text>,
) -> Forecast {
  accounts = database.members()
  database.read(http_request, db => {
    forecast(db, accounts, ticked_requests(db, user.id, bundle_id, ticked), user.id, now)
  })
}

pub fn forecast(
  db: State,
  accounts: Members,
  requests: [Loan],
  reader_id: Str,
  now: Moment,
) -> Forecast {
  problem = asking.problem_with_several(db, accounts, requests, reader_id, now)
  Forecast {
    effect: if problem is none { borrowing.joint_effect(db, requests, now) } else { none },
    problem,
  }
}

// The lender's screen may be out of date, so this says what has happened to any that has ended.
fn ticked_requests(db: State, user_id: Str, bundle_id: Str, ticked: [Text]) -> List<Loan> {
  if Set.of(ticked).size < ticked.size { fail calls.invalid("A period can only be lent once.") }
  ticked.map(id => {
    request = access.loan_as_lender(db, user_id, id)
    if request.bundle_id != bundle_id {
      fail calls.invalid("That period was asked for separately.")
    }

    if request.status != :asked {
      fail calls.invalid("{slot_text(request.slot)}: {loans.what_happened(db, request, user_id)}")
    }

    request
  })
}
