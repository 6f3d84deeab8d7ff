// What becomes of a request or a loan that stops being possible.
import ../share/loan_status { Obstacle }
import ./lending
import ./rings
import ./rows { Loan }
import ./state { State }

// This runs at the end of every change. Cancelling one loan can undo another, as when its borrower
// had counted on that period to spare one of their own, so it goes on until the rest all stand.
pub fn cancel_impossible_loans(edit db: State, now: Moment) {
  claim only_cancels(old db, db, now)

  // None is cancelled needlessly. The reason that it gives is still true at the end.
  claim every id: Text {
    if (old db).loans.row(id) is some(was)
        and was.status.is_open()
        and db.loans.row(id)?.status is some(:cancelled(reason)) {
      reason_not_to_restore(db, was, now) == reason
    }
  }

  at_first = lending.open_loans(db, now).sorted_by(((_, it)) => it.changed_at)

  // These go before the rest. Until then, their borrowers would look busy in those periods.
  for (id, loan) in at_first {
    invariant only_cancels(old db, db, now)

    if lending.lapse(db, loan, now) is some(reason) { cancel(edit db, id, reason, now) }
  }

  while not lending.all_loans_stand(db, now) {
    invariant only_cancels(old db, db, now)

    // Conflicts go first, since the periods that they give back may be all that a lender needs.
    cancel_conflicts(edit db, now)
    take_back_needed_periods(edit db, now)
  }

  // A later cancellation may have removed the need for an earlier one.
  loop {
    while first_misjudged(db, at_first, now) is some((id, loan)) { db.loans.put(id, loan) }
    ring = ring_to_spare(db, at_first, now) else break
    for (id, was) in ring { db.loans.put(id, was) }
  }
}

// Finds some cancelled loans that can only come back together, as the two halves of a swap do.
fn ring_to_spare(db: State, at_first: [(Text, Loan)], now: Moment) -> List<(Text, Loan)>? {
  claim if result is some(ring) { ring.all(it => at_first.has(it)) }

  // A ring costs nobody a period, so its lenders only have to be on time without it.
  ring = try rings.earliest(at_first.filter(((id, was)) => {
    db.loans.get(id)?.status is some(:cancelled(:lender_cannot_spare))
      and lending.shortfall(db, was, now) is none
  }))

  // If the clock has been set back, a borrowed period may be from before its borrower's count.
  var trial = copy db

  // allow(lost-edit): this is a dry run.
  for (id, was) in ring { trial.loans.put(id, was) }
  if lending.all_loans_stand(trial, now) { ring } else { none }
}

// Finds the first of these loans that was cancelled for a reason that no longer holds. Returns it
// as it should be saved, which is either as it was or with its true reason.
fn first_misjudged(db: State, at_first: [(Text, Loan)], now: Moment) -> (Text, Loan)? {
  claim if result is some((id, loan)) {
    any (it, was) in at_first {
      it == id
        and (loan == was
          or (loan.status is :cancelled(_)
            and loan == Loan { ..was, status: loan.status, changed_at: now }))
    }
  }

  claim if result is none {
    every (id, was) in at_first {
      if db.loans.row(id)?.status is some(:cancelled(reason)) {
        reason_not_to_restore(db, was, now) == reason
      }
    }
  }

  for (id, was) in at_first {
    some(:cancelled(given)) = db.loans.get(id)?.status else continue
    reason = reason_not_to_restore(db, was, now) else return (id, was)
    if reason != given {
      return (id, Loan { ..was, status: :cancelled(reason), changed_at: now })
    }
  }

  none
}

// An accepted loan is only put back if it could be accepted afresh.
pub fn reason_not_to_restore(db: State, was: Loan, now: Moment) -> Obstacle? {
  request = Loan { ..was, status: :asked }
  if was.status == :accepted {
    lending.obstacle(db, request, now)
  } else {
    lending.conflict(db, request, now)
  }
}

// A lender who gets a period back may then be busy for one that they'd borrowed, so this goes round
// until it finds none.
fn cancel_conflicts(edit db: State, now: Moment) {
  claim only_cancels(old db, db, now)

  var is_settled = false
  while not is_settled {
    invariant only_cancels(old db, db, now)

    is_settled = true
    for (id, loan) in lending.open_loans(db, now) {
      invariant only_cancels(old db, db, now)

      reason = lending.conflict(db, loan, now) else continue
      cancel(edit db, id, reason, now)
      is_settled = false
    }
  }
}

// Gives each lender who is behind their periods back, the last accepted first, until they're on
// time. That may put a borrower behind in turn.
fn take_back_needed_periods(edit db: State, now: Moment) {
  claim only_cancels(old db, db, now)

  var is_settled = false
  while not is_settled {
    invariant only_cancels(old db, db, now)

    is_settled = true

    // If one of these falls behind, the next round starts again from the loan that they made last.
    var on_time = Set<Text>()
    for (id, loan) in lending.open_loans(db, now).sorted_by(((_, it)) => it.changed_at).reversed() {
      invariant only_cancels(old db, db, now)

      if loan.status != :accepted or on_time.has(loan.lender.subject_id) { continue }
      if lending.shortfall(db, loan, now) is some(reason) {
        cancel(edit db, id, reason, now)
        is_settled = false
      } else {
        on_time.add(loan.lender.subject_id)
      }
    }
  }
}

fn cancel(edit db: State, id: Str, reason: Obstacle, now: Moment) {
  loan = db.loans.get(id) else return
  db.loans.put(id, Loan { ..loan, status: :cancelled(reason), changed_at: now })
}

// Nothing differs but that some open loans are cancelled, and none whose period has begun. The
// proofs of `State.rules` rely on this.
spec fn only_cancels(before: State, after: State, now: Moment) -> Bool {
  identical(after, State { ..before, loans: after.loans }) and every id: Text {
    match (before.loans.row(id), after.loans.row(id)) {
      (some(was), some(loan)) => loan == was
        or (loan.status is :cancelled(_)
          and was.status.is_open()
          and was.slot >= before.next_slot(now)
          and loan == Loan { ..was, status: loan.status, changed_at: now })
      (none, none) => true
      else => false
    }
  }
}
