// A ring is some loans in which each subject lends one period and borrows one, as in a swap.
import ./rows { Loan }

// Finds the ring that was complete first, given loans and their ids in the order of acceptance.
pub fn earliest(loans: [(Text, Loan)]) -> List<(Text, Loan)>? {
  claim if result is some(ring) { ring.all(it => loans.has(it)) }

  var kept = repaid(loans)
  if kept.is_empty() { return none }
  for (id, _) in copy kept.reversed() {
    rest = repaid(kept.filter(((other, _)) => other != id))
    if not rest.is_empty() { kept = rest }
  }

  kept
}

// Drops loans until the lender of each borrows one of the rest. None is left unless there's a ring.
fn repaid(loans: [(Text, Loan)]) -> List<(Text, Loan)> {
  claim result.all(it => loans.has(it))

  var kept = loans.list()
  loop {
    borrowers = Set.of(kept.map(((_, loan)) => copy loan.borrower.subject_id))
    rest = kept.filter(((_, loan)) => borrowers.has(loan.lender.subject_id))
    if rest.size == kept.size { return kept }
    kept = rest
  }
}
