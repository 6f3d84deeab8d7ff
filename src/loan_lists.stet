// The lists of requests and loans.
import fields
import time { Date }
import server/backend { Now, User }
import server/http
import server/members { Members }
import ../share/school_time { Slot, days_after, first_slot, today }
import ./access
import ./account
import ./borrowing { Effect }
import ./loan_text
import ./loans
import ./rows { Loan, Party }
import ./state { State, database }

// A loan's status, and whether its period has begun.
pub type Stage =
  | waiting
  | unanswered
  | agreed
  | held
  | declined
  | withdrawn
  | given_back
  | cancelled

pub data Side { subject: Text, teacher: Text, note: Text? }

// A loan as one of its two teachers sees it. While it's waiting, it has either the `effect` that
// accepting would have, or a `problem`.
pub data LoanCard {
  key id: Text,
  bundle_id: Text?,
  class_name: Text,
  slot: Slot,
  stage: Stage,
  is_lender: Bool,
  lender: Side,
  borrower: Side,
  effect: Effect?,
  problem: Text?,
}

// Gives the earliest period first, and goes back a year.
export query mine(user: User, http_request: http.Request, now: Now) -> List<LoanCard> {
  accounts = database.members()
  database.read(http_request, db => {
    recent = access.loans_of(db, user).filter(((_, loan)) => loan.slot >= a_year_ago(now))
    recent.map(((id, loan)) => card(db, accounts, user, id, loan, now)).sorted_by(it => it.slot)
  })
}

// The requests that are waiting for this teacher's answer.
export query to_answer(user: User, http_request: http.Request, now: Now) -> List<LoanCard> {
  accounts = database.members()
  database.read(http_request, db => {
    waiting = access.loans_of(db, user).filter(((_, loan)) => {
      loan.lender.teacher_id == user.id and stage_of(db, loan, now) is :waiting
    })

    waiting.map(((id, loan)) => card(db, accounts, user, id, loan, now)).sorted_by(it => it.slot)
  })
}

fn card(db: State, accounts: Members, user: User, id: Str, loan: Loan, now: Moment) -> LoanCard {
  stage = stage_of(db, loan, now)
  problem = match loan.status {
    :cancelled(reason) => some(loan_text.explain(db, loan, reason, user.id))
    else => if stage is :waiting {
      loans.problem_with(db, accounts, loan, user.id, now)
    } else {
      none
    }
  }

  LoanCard {
    id,
    bundle_id: loan.bundle_id,
    class_name: loan_text.class_name(db, loan),
    slot: loan.slot,
    stage,
    is_lender: loan.lender.teacher_id == user.id,
    lender: side(db, user, id, loan.lender),
    borrower: side(db, user, id, loan.borrower),
    effect: if stage is :waiting { borrowing.effect_of(db, accounts, loan, now) } else { none },
    problem,
  }
}

fn side(db: State, user: User, loan_id: Str, party: Party) -> Side {
  Side {
    subject: loan_text.subject_name(db, party),
    teacher: account.name_of(db, party.teacher_id),
    note: access.note(db, user, loan_id, party.teacher_id),
  }
}

fn stage_of(db: State, loan: Loan, now: Moment) -> Stage {
  has_begun = loan.slot < db.next_slot(now)
  match loan.status {
    :asked => if has_begun { :unanswered } else { :waiting }
    :accepted => if has_begun { :held } else { :agreed }
    :declined => :declined
    :withdrawn => :withdrawn
    :given_back => :given_back
    :cancelled(_) => :cancelled
  }
}

fn a_year_ago(now: Moment) -> Slot { first_slot(days_after(today(now), -365)) }

// An accepted loan, as the whole school sees it.
pub data RegisterLine {
  date: Date,
  period: Int,
  class_name: Text,
  lender: Text,
  lender_subject: Text,
  borrower: Text,
  borrower_subject: Text,
}

pub RegisterLine is fields.Fields

export query register(_: User, db: State, now: Now) -> List<RegisterLine> {
  access.accepted_loans(db, a_year_ago(now)).map(loan => RegisterLine {
    date: loan.slot.date,
    period: loan.slot.period,
    class_name: loan_text.class_name(db, loan),
    lender: account.name_of(db, loan.lender.teacher_id),
    lender_subject: loan_text.subject_name(db, loan.lender),
    borrower: account.name_of(db, loan.borrower.teacher_id),
    borrower_subject: loan_text.subject_name(db, loan.borrower),
  })
}
