// The school of school.tests as saved rows, for a test that has no server. Its ids are "meera",
// "9A", "9A Maths" and so on.
import server/members { Members }
import server/saved_state { Tx }
import ../../share/outlook { PeriodCount }
import ../../share/school_time { Period, Slot, Weekday, march, moment, monday_afternoon, slot }
import ../roles { Role }
import ../rows { Count, Loan, Party, Subject }
import ../state { State, database }
import ./school

pub fn small_state() -> State {
  var db = State { exam: march(29) }
  for name in ["meera", "ravi", "anjali"] { db.names.put(name, name) }
  for name in ["9A", "9B"] { db.classes.put(name, name) }
  put_subject(edit db, "9A", "Maths", "meera", school.maths_a)
  put_subject(edit db, "9A", "History", "ravi", school.history_a)
  put_subject(edit db, "9A", "Science", "anjali", school.science_a)
  put_subject(edit db, "9B", "Maths", "meera", school.maths_b)
  put_subject(edit db, "9B", "Science", "anjali", school.science_b)
  db
}

// The same, with one subject's count given as the scene begins.
pub fn counted(subject_id: Str, periods: PeriodCount) -> State {
  var db = small_state()
  put_count(edit db, subject_id, periods)
  db
}

// Ravi has twelve periods of History before the exam.
pub fn ravi_needs(periods: PeriodCount) -> State { counted("9A History", periods) }

pub fn put_count(edit db: State, subject_id: Str, periods: PeriodCount) {
  db.counts.put(subject_id, Count { periods, start: slot(2, 1), counted_on: march(1) })
}

// A request between two subjects, which is later than every loan so far.
pub fn loan(db: State, lender_id: Str, borrower_id: Str, at: Slot) -> Loan {
  Loan {
    class_id: lender_id.cut(' ').0,
    slot: at,
    lender: party(db, lender_id),
    borrower: party(db, borrower_id),
    status: :asked,
    changed_at: moment(1, "08:00") + 1s * db.loans.size(),
  }
}

fn party(db: State, subject_id: Str) -> Party {
  Party {
    subject_id,
    teacher_id: db.subjects.get(subject_id)?.teacher_id else panic("no such subject"),
  }
}

// Saves an accepted loan, without asking whether it's possible.
pub fn put_loan(edit db: State, lender_id: Str, borrower_id: Str, at: Slot) {
  accepted = Loan { ..loan(db, lender_id, borrower_id, at), status: :accepted }
  db.loans.put("loan {db.loans.size()}", accepted)
}

fn put_subject(
  edit db: State,
  class_id: Str,
  name: Str,
  teacher_id: Str,
  weekly: [(Weekday, Period)],
) {
  id: Text = "{class_id} {name}"
  db.subjects.put(id, Subject { class_id, name, teacher_id, color: 0 })
  for (weekday, period) in weekly { db.timetable.put((weekday, period, class_id), id) }
}

// ## Trying a change against `State.rules`

// The user "principal" has that role, and anyone else is a teacher.
pub fn tx_of(user_id: Str, now: Moment) -> Tx {
  role = if user_id == "principal" { Role.principal } else { Role.teacher }
  saved_state.fake_tx(user_id, now, role.rank())
}

pub data Situation { db: State, now: Moment }

// Returns the name of the rule that stops `user_id` from making this edit, or none.
pub fn Situation.broken_rule(self, user_id: Str, make_edit: fn(edit State)) -> Text? {
  var after = copy @db
  make_edit(edit after)
  rule_broken_between(@db, after, tx_of(user_id, @now))
}

pub fn rule_broken_between(before: State, after: State, take tx: Tx) -> Text? {
  saved_state.run_rules(before, after, edit tx)
  (tx.broken_rule?.text()).map(line => copy Str(line))
}

// ## Accounts

// Returns the new account's id.
pub fn put_account(edit accounts: Members, name: Str) -> Text {
  var tx = saved_state.fake_tx("", monday_afternoon)
  tx.members = copy accounts
  added = members.add_account(edit tx, "{name}@example.com", members.no_password(), database)
  accounts = tx.members
  copy added.id
}

pub fn with_disabled(accounts: Members, ids: [Text]) -> Members {
  var tx = saved_state.fake_tx("", monday_afternoon)
  tx.members = copy accounts
  for id in ids {
    members.disable(edit tx, id, members.allowed_by_app(), database)
  }

  tx.members
}
