// Turns the periods that a teacher's screen showed into requests, and says what's in their way.
// loans.stet saves one that's asked for by itself, and bundles.stet saves a plan's.
import calls
import server/backend { User }
import server/members { Members }
import ../share/loan_status { Obstacle }
import ../share/school_time { Slot }
import ../share/wording { slots_text }
import ./access
import ./lending
import ./loan_text
import ./rows { Loan, Party }
import ./state { State }

// A period, with the subject and the teacher that the screen showed in it. It may be out of date or
// made up, which `lending.conflict` finds.
pub data Pick { key slot: Slot, lender_id: Text, teacher_id: Text }

// A Pick that's sent by itself, along with the subject that would borrow it.
pub data Wish { borrower_id: Text, lender_id: Text, teacher_id: Text, slot: Slot }

// ## The requests that a teacher would be making

// A lender that's gone, or is in another class, is refused at once. In a plan it's one more period
// that's out of date, so that the teacher hears of all those together and gets a fresh plan.
pub fn request_for_wish(db: State, user: User, wish: Wish, now: Moment) -> Loan {
  Wish { borrower_id, lender_id, teacher_id, slot } = wish
  class_id = access.own_subject(db, user, borrower_id).class_id
  if access.subject(db, lender_id).class_id != class_id {
    fail calls.invalid("You can only borrow a period with the same class.")
  }

  borrower = Party { subject_id: borrower_id, teacher_id: user.id }
  request_for(Pick { slot, lender_id, teacher_id }, class_id, borrower, now)
}

// Gives the earliest first.
pub fn requests_for_plan(
  db: State,
  user: User,
  subject_id: Str,
  picks: [Pick],
  now: Moment,
) -> List<Loan> {
  class_id = access.own_subject(db, user, subject_id).class_id
  borrower = Party { subject_id, teacher_id: user.id }
  requests = picks.sorted_by(pick => pick.slot).map(it => request_for(it, class_id, borrower, now))
  if Set.of(picks.map(it => it.slot)).size < picks.size {
    fail calls.invalid("A period can only be asked for once.")
  }

  requests
}

fn request_for(pick: Pick, class_id: Str, borrower: Party, now: Moment) -> Loan {
  if pick.teacher_id == borrower.teacher_id { fail calls.invalid("That period is already yours.") }
  lender = Party { subject_id: pick.lender_id, teacher_id: pick.teacher_id }
  Loan { class_id, slot: pick.slot, lender, borrower, status: :asked, changed_at: now }
}

// Whether its borrower is already waiting to hear about that period, or has been lent it.
pub fn is_repeat(db: State, request: Loan) -> Bool {
  db.loans.all_with_key(it => it.open, request.slot.rank()).values().any(other => {
    other.class_id == request.class_id and other.borrower.teacher_id == request.borrower.teacher_id
  })
}

// ## What's in their way
// Each of these tells `reader_id` why requests can't be made or accepted now, and is none if they
// can. They go by the same rules, and differ in how much they say.

// One request gets one reason, and a disabled teacher comes before any other.
pub fn problem_with_one(
  db: State,
  accounts: Members,
  request: Loan,
  reader_id: Str,
  now: Moment,
) -> Text? {
  match try lending.hindrance(db, accounts, request, now) {
    :disabled(party) => loan_text.explain_disabled(db, request, party)
    :obstacle(obstacle) => loan_text.explain(db, request, obstacle, reader_id)
  }
}

// Several get every reason, each with the periods that it's true of. What's wrong with a period
// comes first. Each lender is then judged on the rest of theirs together.
pub fn problem_with_several(
  db: State,
  accounts: Members,
  requests: [Loan],
  reader_id: Str,
  now: Moment,
) -> Text? {
  claim (result is none) == lending.can_lend_together(db, accounts, requests, now)

  if lending.can_lend_together(db, accounts, requests, now) { return none }
  var blocked = List<(Loan, Obstacle)>(), by_lender = Map<Party, List<Loan>>()
  for request in requests {
    match lending.conflict(db, request, now) {
      some(obstacle) => blocked.push((request, obstacle))
      none => by_lender.get_or_insert(request.lender, []).push(request)
    }
  }

  var problems = loan_text.explain_each(db, blocked, reader_id)
  for _, bundle in by_lender {
    if problem_with_lender(db, accounts, bundle, reader_id, now) is some(problem) {
      problems.push((bundle.map(it => it.slot), problem))
    }
  }

  problems.map(((slots, why)) => "{slots_text(slots)}: {why}").join(" ")
}

fn problem_with_lender(
  db: State,
  accounts: Members,
  bundle: [Loan],
  reader_id: Str,
  now: Moment,
) -> Text? {
  first = try bundle.first()
  match lending.allowance(db, accounts, first.lender, first.borrower, now) {
    :disabled(party) => loan_text.explain_disabled(db, first, party)
    :not_counted => loan_text.explain(db, first, :lender_not_counted, reader_id)
    :spare(spare) if spare < bundle.size =>
      loan_text.explain_limit(db, first.lender, spare, bundle.size, reader_id)
    :spare(_) => none
  }
}

// A plan hasn't been sent yet, so any of its periods may also be a repeat.
pub fn problem_with_plan(
  db: State,
  accounts: Members,
  requests: [Loan],
  reader_id: Str,
  now: Moment,
) -> Text? {
  claim if result is none { lending.can_lend_together(db, accounts, requests, now) }

  repeats = requests.filter(it => is_repeat(db, it))
  if repeats.is_empty() {
    return problem_with_several(db, accounts, requests, reader_id, now)
  }

  repeated = "You've already asked for {slots_text(repeats.map(it => it.slot))}."
  rest = requests.filter(it => not is_repeat(db, it))
  other = problem_with_several(db, accounts, rest, reader_id, now) else return repeated
  "{repeated} {other}"
}
