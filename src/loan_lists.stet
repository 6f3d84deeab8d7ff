// The lists of requests and loans.
import fields
import time { Date }
import server/backend { Now, User }
import server/http
import server/members { Members }
import ../share/school_time { Slot, days_after, first_slot, today }
import ./access
import ./account
import ./asking
import ./borrowing { Effect }
import ./bundles
import ./loan_text
import ./rows { Loan, Party }
import ./schedule
import ./state { State, database }

// A loan's status, and whether its period has begun or has since been entered as lost.
pub type Stage =
  | waiting
  | unanswered
  | agreed
  | held
  | lost
  | declined
  | withdrawn
  | given_back
  | cancelled

pub data Side { subject: Text, teacher: Text, note: Text? }

pub data BundledPeriod { key id: Text, slot: Slot }

// A loan as one of its two teachers sees it. While it's waiting, it has either the `effect` that
// accepting would have, or a `problem`.
//
// A bundle's waiting periods share one card, which has the bundle's id and lists them in `bundled`.
// Its lender gets the effect or the problem from `bundles.preview`, for the ones that they tick.
pub data LoanCard {
  key id: Text,
  class_name: Text,
  slot: Slot,
  stage: Stage,
  is_lender: Bool,
  lender: Side,
  borrower: Side,
  effect: Effect? = none,
  problem: Text? = none,
  bundled: List<BundledPeriod> = [],
}

// Gives the earliest period first, and goes back a year.
export query mine(user: User, http_request: http.Request, now: Now) -> List<LoanCard> {
  accounts = database.members()
  database.read(http_request, db => {
    recent = access.loans_of(db, user).filter(((_, loan)) => loan.slot >= a_year_ago(now))
    cards(db, accounts, user, recent, now)
  })
}

// The requests that are waiting for this teacher's answer.
export query to_answer(user: User, http_request: http.Request, now: Now) -> List<LoanCard> {
  accounts = database.members()
  database.read(http_request, db => {
    waiting = access.loans_of(db, user).filter(((_, loan)) => {
      loan.lender.teacher_id == user.id and stage_of(db, loan, now) is :waiting
    })

    cards(db, accounts, user, waiting, now)
  })
}

// The id of the borrowing subject, for each period that this teacher is waiting to hear about.
export query awaited(user: User, db: State, now: Now) -> List<Text> {
  access.loans_of(db, user).filter_map(((_, loan)) => {
    is_awaited = loan.borrower.teacher_id == user.id and stage_of(db, loan, now) is :waiting
    if is_awaited { some(copy loan.borrower.subject_id) } else { none }
  })
}

fn cards(
  db: State,
  accounts: Members,
  user: User,
  own: [(Text, Loan)],
  now: Moment,
) -> List<LoanCard> {
  var found = List<LoanCard>(), waiting = Map<Text, List<(Text, Loan)>>()
  for (id, loan) in own.sorted_by(((_, it)) => it.slot) {
    if loan.bundle_id is some(bundle_id) and stage_of(db, loan, now) is :waiting {
      waiting.get_or_insert(bundle_id, []).push((id, loan))
    } else {
      found.push(card(db, accounts, user, id, loan, now))
    }
  }

  for bundle_id, bundle in waiting {
    found.push(bundle_card(db, accounts, user, bundle_id, bundle, now))
  }

  found.sorted_by(it => it.slot)
}

fn bundle_card(
  db: State,
  accounts: Members,
  user: User,
  bundle_id: Str,
  bundle: [(Text, Loan)],
  now: Moment,
) -> LoanCard {
  (first_id, first) = bundle[0]
  shown = LoanCard {
    ..plain_card(db, user, first_id, first, now),
    id: bundle_id,
    bundled: bundle.map(((id, loan)) => BundledPeriod { id, slot: loan.slot }),
  }

  if shown.is_lender { return shown }
  forecast = bundles.forecast(db, accounts, bundle.map(((_, loan)) => copy loan), user.id, now)
  LoanCard { ..shown, effect: forecast.effect, problem: forecast.problem }
}

fn card(db: State, accounts: Members, user: User, id: Str, loan: Loan, now: Moment) -> LoanCard {
  stage = stage_of(db, loan, now)
  problem = match (loan.status, stage) {
    (:cancelled(reason), _) => some(loan_text.explain(db, loan, reason, user.id))
    (_, :lost) => some(loan_text.explain(db, loan, :period_lost, user.id))
    (_, :waiting) => asking.problem_with_one(db, accounts, loan, user.id, now)
    else => none
  }

  effect = if stage is :waiting { borrowing.effect_of(db, accounts, loan, now) } else { none }
  LoanCard { ..plain_card(db, user, id, loan, now), effect, problem }
}

fn plain_card(db: State, user: User, id: Str, loan: Loan, now: Moment) -> LoanCard {
  LoanCard {
    id,
    class_name: loan_text.class_name(db, loan),
    slot: loan.slot,
    stage: stage_of(db, loan, now),
    is_lender: loan.lender.teacher_id == user.id,
    lender: side(db, user, id, loan.lender),
    borrower: side(db, user, id, loan.borrower),
  }
}

fn side(db: State, user: User, loan_id: Str, party: Party) -> Side {
  Side {
    subject: loan_text.subject_name(db, party),
    teacher: account.name_of(db, party.teacher_id),
    note: access.note(db, user, loan_id, party.teacher_id),
  }
}

pub fn stage_of(db: State, loan: Loan, now: Moment) -> Stage {
  has_begun = loan.slot < db.next_slot(now)
  match loan.status {
    :asked => if has_begun { :unanswered } else { :waiting }
    :accepted if not has_begun => :agreed
    :accepted => if schedule.lost_to(db, loan.class_id, loan.slot) is none { :held } else { :lost }
    :declined => :declined
    :withdrawn => :withdrawn
    :given_back => :given_back
    :cancelled(_) => :cancelled
  }
}

fn a_year_ago(now: Moment) -> Slot { first_slot(days_after(today(now), -365)) }

// An accepted loan, as the whole school sees it.
pub data RegisterLine {
  date: Date,
  period: Int,
  class_name: Text,
  lender: Text,
  lender_subject: Text,
  borrower: Text,
  borrower_subject: Text,
}

pub RegisterLine is fields.Fields

export query register(_: User, db: State, now: Now) -> List<RegisterLine> {
  accepted = access.accepted_loans(db, a_year_ago(now))
  accepted.filter(loan => stage_of(db, loan, now) is not :lost).map(loan => RegisterLine {
    date: loan.slot.date,
    period: loan.slot.period,
    class_name: loan_text.class_name(db, loan),
    lender: account.name_of(db, loan.lender.teacher_id),
    lender_subject: loan_text.subject_name(db, loan.lender),
    borrower: account.name_of(db, loan.borrower.teacher_id),
    borrower_subject: loan_text.subject_name(db, loan.borrower),
  })
}
