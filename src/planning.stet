// Chooses the periods that a subject should borrow in order to catch up.
import time { Date }
import server/members { Members }
import ../share/school_time { days_after, first_slot, today }
import ./lending { Allowance }
import ./projection
import ./rows { Loan, Party }
import ./schedule
import ./state { State }

// A colleague's subject in the same class. `left` is how many periods it could lend now, less the
// teacher's waiting requests to it.
pub data Lender { party: Party, allowance: Allowance, left: Int }

// `wanted` is how many periods it looked for, and `requests` has those that it found, in order.
pub data Selection { wanted: Int, lenders: List<Lender>, requests: List<Loan> }

pub fn select(
  db: State,
  accounts: Members,
  class_id: Str,
  borrower: Party,
  now: Moment,
) -> Selection {
  // Nothing is in the way of any period, and no subject is asked for more than it can spare.
  claim result.requests.all_distinct(request => request.slot)
  claim every request in result.requests {
    lending.conflict(db, request, now) is none
      and accounts.get(request.lender.teacher_id)?.disabled != true
  }

  claim every request in result.requests {
    projection.outlook(db, request.lender.subject_id, now) is some(outlook)
      and result.requests.count(it => it.lender.subject_id == request.lender.subject_id)
        <= outlook.spare()
  }

  // Only this teacher's own requests are read, so a plan gives away nobody else's.
  asked = db.loans
    .all_with_key(it => it.teacher, borrower.teacher_id)
    .values()
    .filter(loan => loan.borrower.teacher_id == borrower.teacher_id)
  waiting = asked.filter(loan => lending.is_waiting(db, loan, now))
  lenders = lenders_for(db, accounts, class_id, borrower, waiting, now)

  short = -(projection.outlook(db, borrower.subject_id, now)?.spare() else 0)
  covered = lenders.sum(lender => {
    awaited = waiting.count(it => it.borrower == borrower and it.lender == lender.party)
    min(lender.allowance.periods(), awaited)
  })

  wanted = max(0, short - covered)
  if wanted == 0 { return Selection { wanted, lenders, requests: [] } }

  declined = asked.filter(loan => loan.status is :declined and loan.class_id == class_id)
  skipped = Set.of((waiting + declined).map(loan => loan.slot))
  possible = lenders
    .filter(lender => lender.left > 0)
    .flat_map(lender => possible_requests(db, class_id, lender.party, borrower, now))
    .filter(request => not skipped.has(request.slot))

  var extras = Map<Date, Int>()
  for loan in asked {
    if loan.borrower == borrower and loan.status.is_open() {
      extras.get_or_insert(loan.slot.date, 0) += 1
    }
  }

  left = Map.of(lenders, lender => (copy lender.party.subject_id, lender.left))
  prove every it in possible {
    lenders.any(lender => lender.left > 0 and lender.party == it.lender)
  }

  prove every it in possible { accounts.get(it.lender.teacher_id)?.disabled != true }
  prove every id, size in left {
    lenders.any(it => it.party.subject_id == id and it.left == size)
  }

  prove every id, size in left {
    size <= 0 or (projection.outlook(db, id, now) is some(outlook) and size <= outlook.spare())
  }

  chosen = choose(possible, wanted, left, extras)
  prove every it in chosen {
    chosen.count(other => other.lender.subject_id == it.lender.subject_id) >= 1
  }

  Selection { wanted, lenders, requests: chosen.sorted_by(request => request.slot) }
}

fn lenders_for(
  db: State,
  accounts: Members,
  class_id: Str,
  borrower: Party,
  waiting: [Loan],
  now: Moment,
) -> List<Lender> {
  claim every lender in result {
    if lender.left > 0 {
      accounts.get(lender.party.teacher_id)?.disabled != true
        and projection.outlook(db, lender.party.subject_id, now) is some(outlook)
        and lender.left <= outlook.spare()
    }
  }

  var lenders = List<Lender>()
  for (subject_id, subject) in db.subjects.all_with_key(it => it.class, class_id).to_list() {
    if subject.teacher_id == borrower.teacher_id { continue }
    party = Party { subject_id, teacher_id: subject.teacher_id }
    allowance = lending.allowance(db, accounts, party, borrower, now)
    left = allowance.periods() - waiting.count(it => it.lender == party)
    lenders.push(Lender { party, allowance, left })
  }

  lenders
}

// A request for each of the lender's periods that's free to borrow, from tomorrow on.
fn possible_requests(
  db: State,
  class_id: Str,
  lender: Party,
  borrower: Party,
  now: Moment,
) -> List<Loan> {
  claim every request in result {
    request.lender == lender and lending.conflict(db, request, now) is none
  }

  exam = db.exam else return []
  schedule.periods_of(
    db,
    lender.subject_id,
    first_slot(days_after(today(now), 1)),
    first_slot(exam),
  )
    .map(slot => Loan { class_id, slot, lender, borrower, status: :asked, changed_at: now })
    .filter(request => lending.conflict(db, request, now) is none)
}

// `left` is by the lending subject's id, and `extras` has the borrower's extra periods on each day.
fn choose(
  take possible: List<Loan>,
  wanted: Int,
  take left: Map<Text, Int>,
  take extras: Map<Date, Int>,
) -> List<Loan> {
  claim result.size <= max(0, wanted) and result.all_distinct(it => it.slot)
  claim every request in result { (old possible).has(request) }
  claim every id: Text {
    result.count(it => it.lender.subject_id == id) <= max(0, (old left).get(id) else 0)
  }

  var chosen = List<Loan>()
  while chosen.size < wanted {
    invariant every id: Text {
      taken = chosen.count(it => it.lender.subject_id == id)
      (left.get(id) else 0) + taken == ((old left).get(id) else 0)
        and (taken == 0 or (left.get(id) else 0) >= 0)
    }

    invariant chosen.all_distinct(it => it.slot)
    invariant every it in possible {
      (old possible).has(it) and chosen.all(other => other.slot != it.slot)
    }

    possible.retain(it => (left.get(it.lender.subject_id) else 0) > 0)
    best = copy possible.min_by(it => {
      (extras.get(it.slot.date) else 0, -(left.get(it.lender.subject_id) else 0), it.slot)
    }) else break

    possible.retain(it => it.slot != best.slot)
    left.get_or_insert(best.lender.subject_id, 0) -= 1
    extras.get_or_insert(best.slot.date, 0) += 1
    chosen.push(best)
  }

  chosen
}
