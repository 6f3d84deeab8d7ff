// When a period may be lent, and may stay lent.
import server/members { Members }
import ../share/loan_status { Obstacle }
import ./projection
import ./rows { Loan, Party }
import ./schedule
import ./state { State }

// Why a request can't be accepted, or an accepted loan can't stand. It's none if all is well.
pub fn obstacle(db: State, loan: Loan, now: Moment) -> Obstacle? {
  if conflict(db, loan, now) is some(found) { return found }
  shortfall(db, loan, now)
}

// The obstacles that no count could remove.
pub fn conflict(db: State, loan: Loan, now: Moment) -> Obstacle? {
  if lapse(db, loan, now) is some(found) { return found }
  Loan { class_id, slot, borrower, status, .. } = loan
  if status != :accepted and schedule.loan_of(db, class_id, slot) is not none {
    return :already_lent
  }

  if schedule.has_other_class(db, borrower.teacher_id, class_id, slot) { return :borrower_busy }

  none
}

// The obstacles that don't depend on any other loan.
pub fn lapse(db: State, loan: Loan, now: Moment) -> Obstacle? {
  Loan { class_id, slot, lender, borrower, .. } = loan
  if slot < db.next_slot(now) { return :begun }
  if not (db.exam is some(exam) and slot.date < exam) { return :exam_time }
  if schedule.lost_to(db, class_id, slot) is not none { return :period_lost }
  if schedule.owner_of(db, class_id, slot) != lender.subject_id { return :timetable_changed }
  if not (still_teaches(db, lender, class_id) and still_teaches(db, borrower, class_id)) {
    return :teacher_changed
  }

  none
}

fn still_teaches(db: State, party: Party, class_id: Str) -> Bool {
  db.subjects.get(party.subject_id) is some(subject)
    and subject.teacher_id == party.teacher_id
    and subject.class_id == class_id
}

// The obstacles that come from the lender's count.
pub fn shortfall(db: State, loan: Loan, now: Moment) -> Obstacle? {
  outlook = projection.outlook(db, loan.lender.subject_id, now) else return :lender_not_counted

  // The outlook already leaves out the period of a loan that's accepted.
  to_give = if loan.status == :accepted { 0 } else { 1 }
  if outlook.spare() < to_give { :lender_cannot_spare } else { none }
}

// A request that was never answered stays `:asked`, but stops waiting when its period begins.
pub fn is_waiting(db: State, loan: Loan, now: Moment) -> Bool {
  loan.status == :asked and loan.slot >= db.next_slot(now)
}

pub fn waiting_in_bundle(db: State, bundle_id: Str, now: Moment) -> List<(Text, Loan)> {
  claim every (id, loan) in result {
    db.loans.row(id) == loan and loan.bundle_id == bundle_id and is_waiting(db, loan, now)
  }

  claim every id: Text {
    if db.loans.row(id) is some(loan)
        and loan.bundle_id == bundle_id
        and is_waiting(db, loan, now) {
      result.has((id, loan))
    }
  }

  unanswered = db.loans.all_with_key(it => it.unanswered, bundle_id).to_list()
  unanswered.filter(((_, loan)) => is_waiting(db, loan, now))
}

// The requests and the accepted loans whose periods haven't begun, with their ids.
pub fn open_loans(db: State, now: Moment) -> List<(Text, Loan)> {
  claim every (id, loan) in result {
    db.loans.row(id) == loan and loan.status.is_open() and loan.slot >= db.next_slot(now)
  }

  claim every id: Text {
    if db.loans.row(id) is some(loan) and loan.status.is_open() and loan.slot >= db.next_slot(now) {
      result.has((id, loan))
    }
  }

  db.loans.all_by(it => it.open).from(db.next_slot(now).rank()).to_list()
}

// A request that the lender can't spare stays open, since they may yet lower their count. Every
// change asks this, so it projects each lender just once, however many periods they've lent.
pub fn all_loans_stand(db: State, now: Moment) -> Bool {
  claim if result {
    every id: Text {
      if db.loans.row(id) is some(loan)
          and loan.status.is_open()
          and loan.slot >= db.next_slot(now) {
        stands(db, loan, now)
      }
    }
  }

  open = open_loans(db, now)
  var on_time = Set<Text>()
  for done, (_, loan) in open {
    invariant every id in on_time { is_on_time(db, id, now) }
    invariant every (_, it) in open[..done] { stands(db, it, now) }

    if conflict(db, loan, now) is not none { return false }
    if loan.status != :accepted or on_time.has(loan.lender.subject_id) { continue }
    if not can_spare(db, loan.lender.subject_id, 0, now) { return false }
    on_time.add(loan.lender.subject_id)
  }

  true
}

spec fn stands(db: State, loan: Loan, now: Moment) -> Bool {
  conflict(db, loan, now) returns _
    and conflict(db, loan, now) is none
    and (loan.status != :accepted or is_on_time(db, loan.lender.subject_id, now))
}

spec fn is_on_time(db: State, subject_id: Str, now: Moment) -> Bool {
  projection.outlook(db, subject_id, now) returns _
    and projection.outlook(db, subject_id, now) is some(outlook)
    and outlook.spare() >= 0
}

fn can_spare(db: State, subject_id: Str, periods: Int, now: Moment) -> Bool {
  projection.outlook(db, subject_id, now) is some(outlook) and outlook.spare() >= periods
}

// ## Making or accepting a request
// Besides the obstacles, that's stopped by a disabled teacher. One isn't an Obstacle, since they
// never get a loan cancelled, or keep it from being spared.

pub type Hindrance = disabled(Party) | obstacle(Obstacle)

// Why a request can't be made or accepted now. It's none if it can.
pub fn hindrance(db: State, accounts: Members, request: Loan, now: Moment) -> Hindrance? {
  if disabled_party(accounts, request.lender, request.borrower) is some(party) {
    return :disabled(party)
  }

  :obstacle(try obstacle(db, request, now))
}

// How many periods one subject can lend another now, whichever periods they are.
pub type Allowance = disabled(Party) | not_counted | spare(Int)

pub fn Allowance.periods(self) -> Int {
  if self is :spare(periods) { periods } else { 0 }
}

pub fn allowance(
  db: State,
  accounts: Members,
  lender: Party,
  borrower: Party,
  now: Moment,
) -> Allowance {
  if disabled_party(accounts, lender, borrower) is some(party) { return :disabled(party) }
  outlook = projection.outlook(db, lender.subject_id, now) else return :not_counted
  :spare(max(0, outlook.spare()))
}

// Whether these requests could all be accepted now, counting one another. They have to be for
// different periods of one class, so that all they compete for is their lenders' spare periods.
pub fn can_lend_together(db: State, accounts: Members, requests: [Loan], now: Moment) -> Bool {
  requests.all(it => disabled_party(accounts, it.lender, it.borrower) is none)
    and requests.all(it => conflict(db, it, now) is none)
    and lenders_of(requests).all(id => {
      can_spare(db, id, requests.count(it => it.lender.subject_id == id), now)
    })
}

// The ids of the lending subjects, each once.
fn lenders_of(loans: [Loan]) -> List<Text> {
  claim every loan in loans { result.has(loan.lender.subject_id) }
  claim every id in result { loans.any(loan => loan.lender.subject_id == id) }

  Set.of(loans.map(loan => copy loan.lender.subject_id)).keys()
}

fn disabled_party(accounts: Members, lender: Party, borrower: Party) -> Party? {
  if accounts.get(lender.teacher_id)?.disabled == true { return lender }
  if accounts.get(borrower.teacher_id)?.disabled == true { return borrower }
  none
}
