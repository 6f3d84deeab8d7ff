// These tests break each rule in `State.rules` on purpose. The mutations never do, so nothing else
// would notice if a rule were weakened or removed.
import ../share/loan_status { Status }
import ../share/school_time { bells_at, march, moment, monday_afternoon, slot }
import ./projection
import ./rows { Party }
import ./testing/days { holiday }
import ./testing/saved_rows {
  Situation, counted, loan, put_account, put_count, put_loan, rule_broken_between, small_state,
  tx_of, with_disabled,
}

const tuesday_afternoon = moment(2, "15:00")

// Meera has asked Ravi for a period that's still to come, and for one that's over.
fn on_tuesday() -> Situation {
  var db = counted("9A History", 10)
  db.loans.put("asked", loan(db, "9A History", "9A Maths", slot(5, 3)))
  db.loans.put("lapsed", loan(db, "9A History", "9A Maths", slot(2, 2)))
  Situation { db, now: tuesday_afternoon }
}

test "only the principal names someone else" {
  expect on_tuesday().broken_rule(each("meera", "principal"), db => db.names.put("meera", "M"))
    is none
  expect on_tuesday().broken_rule("ravi", db => db.names.put("meera", "M"))
    == "only the principal names someone else"
}

fn catch_up(edit db: State) {
  projection.bring_counts_up_to_date(edit db, ["9A History"], tuesday_afternoon)
}

fn set_up(edit db: State, part: Int) {
  match part {
    0 => db.classes.put("9C", "9C")
    1 => {
      catch_up(edit db)
      db.exam = Date.of(2027, 12, 1)
    }
    2 => db.bells = bells_at(["09:00", "10:00", "11:00"])
    3 => _ = db.subjects.update("9A Maths", subject => { subject.name = "Algebra" })
    4 => db.lost_days.put("holi", holiday(22))
    5 => db.last_bell_change = BellChange { made_on: march(2), next: slot(3, 1) }
    6 => db.make_up_days.put(march(13), MakeUpDay { follows: 2 })
    else => db.timetable.remove((2, 1, "9B"))
  }
}

test "only the principal sets up the school" {
  part = each(0..8)
  expect on_tuesday().broken_rule("principal", db => set_up(edit db, part)) is none
  expect on_tuesday().broken_rule("meera", db => set_up(edit db, part))
    == "only the principal sets up the school"
}

test "a subject has a class and a teacher" {
  rule = "a subject has a class and a teacher"
  expect on_tuesday().broken_rule("principal", db => db.classes.remove("9A")) == rule
  expect on_tuesday().broken_rule("principal", db => db.names.remove("ravi")) == rule
}

test "a weekly period has a bell and a subject" {
  key = each((7, 1, "9A"), (1, 9, "9A"), (1, 8, "9B"))
  expect on_tuesday().broken_rule("principal", db => {
    catch_up(edit db)
    db.timetable.put(key, "9A Maths")
  }) == "a weekly period has a bell and a subject"
}

test "the timetable gives no teacher two classes" {
  rule = "the timetable gives no teacher two classes"
  expect on_tuesday().broken_rule("principal", db => db.timetable.put((1, 1, "9B"), "9B Science"))
    is none
  expect on_tuesday().broken_rule("principal", db => db.timetable.put((1, 1, "9B"), "9B Maths"))
    == rule
  expect on_tuesday().broken_rule("principal", db => {
    _ = db.subjects.update("9A History", subject => { subject.teacher_id = "meera" })
  }) == rule
}

test "only its teacher says how many periods a subject needs" {
  rule = "only its teacher says how many periods a subject needs"
  up_to_date = Count { periods: 10, start: slot(3, 1), counted_on: march(1), taught: [slot(2, 2)] }
  lower = Count { ..up_to_date, periods: 2 }
  expect on_tuesday().broken_rule("ravi", db => db.counts.put("9A History", lower)) is none
  expect on_tuesday().broken_rule("principal", db => db.counts.put("9A History", up_to_date))
    is none

  other = each("meera", "principal")
  expect on_tuesday().broken_rule(other, db => db.counts.put("9A History", lower)) == rule
  expect on_tuesday().broken_rule(other, db => db.counts.remove("9A History")) == rule
}

fn on_exam_day() -> Situation {
  var db = counted("9A History", 10)
  put_count(edit db, "9A Maths", 9)
  Situation { db, now: moment(29, "00:00") }
}

test "a count is only for exams that are still to come" {
  rule = "a count is only for exams that are still to come"
  expect on_exam_day().broken_rule("ravi", db => put_count(edit db, "9A History", 8)) == rule
  expect on_exam_day().broken_rule("principal", db => {
    projection.bring_counts_up_to_date(edit db, db.subjects.all().keys(), moment(29, "00:00"))
    db.exam = march(31)
  }) == rule

  expect on_exam_day().broken_rule("principal", db => {
    db.counts.remove("9A History")
    db.exam = march(31)
  }) == rule

  expect on_exam_day().broken_rule("principal", db => {
    db.counts.clear()
    db.exam = march(31)
  }) is none
}

test "counts are cleared only by a date that's set once the exams have begun" {
  rule = "only its teacher says how many periods a subject needs"
  expect on_exam_day().broken_rule("principal", db => db.counts.clear()) == rule
  expect on_tuesday().broken_rule("principal", db => {
    db.counts.clear()
    db.exam = march(31)
  }) == rule
}

fn reschedule(edit db: State, is_exam: Bool) {
  if is_exam { db.exam = march(30) } else { db.timetable.remove((1, 1, "9A")) }
}

test "a new timetable or exam date doesn't alter the past" {
  is_exam = each(true, false)
  expect on_tuesday().broken_rule("principal", db => reschedule(edit db, is_exam))
    == "a new timetable or exam date doesn't alter the past"
  expect on_tuesday().broken_rule("principal", db => {
    catch_up(edit db)
    reschedule(edit db, is_exam)
  }) is none
}

// Sat 6 is `day`, and 9C has no subjects.
fn with_make_up(day: MakeUpDay, now: Moment) -> Situation {
  var db = small_state()
  db.classes.put("9C", "9C")
  db.make_up_days.put(march(6), day)
  Situation { db, now }
}

fn alter_make_up_days(edit db: State, way: Int) {
  match way {
    0 => db.make_up_days.remove(march(6))
    1 => _ = db.make_up_days.update(march(6), day => { day.follows = 3 })
    else => db.make_up_days.put(march(6), MakeUpDay { follows: 2, class_ids: ["9B"] })
  }
}

test "a make-up day is fixed once its date has come" {
  rule = "a make-up day is fixed once its date has come"
  day = each(MakeUpDay { follows: 2 }, MakeUpDay { follows: 2, class_ids: ["9A"] })
  way = each(0..3)
  (eve, on_the_day) = (with_make_up(day, moment(5, "23:59")), with_make_up(day, moment(6, "00:00")))
  expect eve.broken_rule("principal", db => alter_make_up_days(edit db, way)) is none
  expect on_the_day.broken_rule("principal", db => alter_make_up_days(edit db, way)) == rule

  a_week_later = with_make_up(day, moment(13, "00:00"))
  expect a_week_later.broken_rule("principal", db => db.make_up_days.put(march(13), day)) == rule
}

test "a removed class can be taken off a make-up day that's over" {
  afterward = with_make_up(MakeUpDay { follows: 2, class_ids: ["9C"] }, moment(8, "09:00"))
  expect afterward.broken_rule("principal", db => {
    db.classes.remove("9C")
    db.make_up_days.remove(march(6))
  }) is none
}

fn set_status(edit db: State, id: Str, status: Status) {
  _ = db.loans.update(id, saved => {
    saved.status = status
    saved.changed_at = tuesday_afternoon
  })
}

test "only a period's own teacher can lend it" {
  rule = "only a period's own teacher can lend it"
  expect on_tuesday().broken_rule("ravi", db => set_status(edit db, "asked", :accepted)) is none
  other = each("meera", "anjali", "principal")
  expect on_tuesday().broken_rule(other, db => set_status(edit db, "asked", :accepted)) == rule
}

// A change would end by cancelling the wrong one of these, so this asks what the rule does.
test "on a make-up day, a period's own teacher is the one who has it on the weekday" {
  var before = counted("9A History", 10)
  tx = tx_of("ravi", tuesday_afternoon)
  before.timetable.put((6, 1, "9A"), "9A History")
  before.make_up_days.put(march(13), MakeUpDay { follows: 2 })
  (period, is_his) = each<(Period, Bool)>((1, false), (2, true))
  before.loans.put("asked", loan(before, "9A History", "9A Science", slot(13, period)))
  var after = copy before
  set_status(edit after, "asked", :accepted)
  expect changes.lenders_own_the_period(before, after, tx) == is_his
}

test "a period that's lent isn't lent again" {
  var before = counted("9A History", 1)
  put_loan(edit before, "9A History", "9A Science", slot(5, 3))
  second = loan(before, "9A History", "9A Maths", slot(5, 3))
  before.loans.put("asked", second)

  // The store's index wouldn't take the second loan beside the first, so this swaps them.
  expect before.loans.has_conflict("asked", Loan { ..second, status: :accepted })
  var after = copy before
  set_status(edit after, "loan 0", :cancelled(:already_lent))
  set_status(edit after, "asked", :accepted)
  expect rule_broken_between(before, after, tx_of("ravi", monday_afternoon))
    == "a period that's lent isn't lent again"
}

test "a teacher borrows only for their own subject" {
  asked = loan(small_state(), "9A History", "9A Science", slot(12, 3))
  request = Loan { ..asked, changed_at: tuesday_afternoon }
  expect on_tuesday().broken_rule("anjali", db => db.loans.put("new", request)) is none
  expect on_tuesday().broken_rule(each("ravi", "principal"), db => db.loans.put("new", request))
    == "a teacher borrows only for their own subject"
}

test "a teacher borrows only from a colleague who teaches that class" {
  request = loan(small_state(), "9A History", "9A Science", slot(12, 3))
  lender = each(
    Party { subject_id: "9B Maths", teacher_id: "meera" },
    Party { subject_id: "9A History", teacher_id: "meera" },
    Party { subject_id: "9A Science", teacher_id: "anjali" },
  )
  expect on_tuesday().broken_rule("anjali", db => db.loans.put("new", Loan { ..request, lender }))
    == "a teacher borrows only for their own subject"
}

test "nothing is asked of a disabled teacher, or lent to one" {
  var before = counted("9A History", 10)
  var accounts = saved_state.fake_tx("", monday_afternoon).members
  (ravi, meera) = (put_account(edit accounts, "ravi"), put_account(edit accounts, "meera"))
  _ = before.subjects.update("9A History", subject => { subject.teacher_id = ravi })
  _ = before.subjects.update("9A Maths", subject => { subject.teacher_id = meera })
  request = loan(before, "9A History", "9A Maths", slot(5, 3))
  rule = "nothing is asked of a disabled teacher, or lent to one"
  (status, user_id, disabled_id, broken) = each<(Status, Text, Text, Text?)>(
    (Status.asked, meera, ravi, rule),
    (Status.accepted, ravi, meera, rule),
    (Status.declined, ravi, meera, none),
    (Status.withdrawn, meera, ravi, none),
  )

  if status != :asked { before.loans.put("asked", request) }
  var after = copy before, tx = tx_of(user_id, monday_afternoon)
  tx.members = with_disabled(accounts, [disabled_id])
  after.loans.put("asked", Loan { ..request, status, changed_at: monday_afternoon })
  expect rule_broken_between(before, after, tx) == broken
}

test "a loan's period and teachers never change" {
  rule = "a loan's period and teachers never change"
  expect on_tuesday().broken_rule("meera", db => db.loans.remove("asked")) == rule
  expect on_tuesday().broken_rule("meera", db => {
    _ = db.loans.update("asked", it => { it.slot = slot(12, 3) })
  }) == rule
}

test "nobody declines or gives back for someone else" {
  (status, user_id) =
    each((Status.declined, "meera"), (Status.withdrawn, "ravi"), (Status.given_back, "ravi"))
  expect on_tuesday().broken_rule(user_id, db => set_status(edit db, "asked", status))
    == "nobody declines or gives back for someone else"
}

test "a loan never goes back a step" {
  (from, to) = each(
    (Status.accepted, Status.asked),
    (Status.accepted, Status.withdrawn),
    (Status.asked, Status.given_back),
    (Status.declined, Status.asked),
    (Status.cancelled(:period_lost), Status.asked),
  )
  var before = counted("9A History", 1)
  request = loan(before, "9A History", "9A Maths", slot(5, 3))
  before.loans.put("asked", Loan { ..request, status: from })
  var after = copy before
  set_status(edit after, "asked", to)
  expect rule_broken_between(before, after, tx_of("meera", tuesday_afternoon))
    == "a loan never goes back a step"
}

test "an acceptance can't be backdated" {
  expect on_tuesday().broken_rule("ravi", db => {
    _ = db.loans.update("asked", saved => { saved.status = :accepted })
  }) == "a loan never goes back a step"
}

test "a bundle is answered all at once" {
  var before = counted("9A History", 8)
  for (id, at) in [("begun", slot(2, 2)), ("first", slot(5, 3)), ("second", slot(12, 3))] {
    before.loans.put(id, Loan { ..loan(before, "9A History", "9A Maths", at), bundle_id: "bundle" })
  }

  var after = copy before
  is_whole = each(true, false)
  set_status(edit after, "first", each(Status.accepted, Status.declined))
  if is_whole { set_status(edit after, "second", :declined) }
  expect rule_broken_between(before, after, tx_of("ravi", tuesday_afternoon))
    == if is_whole { none } else { some("a bundle is answered all at once") }
}

test "a loan is only cancelled if it can't stand" {
  cancelled = Status.cancelled(:period_lost)
  expect on_tuesday()
      .broken_rule(each("ravi", "principal"), db => set_status(edit db, "asked", cancelled))
    == "a loan is only cancelled if it can't stand"
  expect on_tuesday().broken_rule("principal", db => {
    db.lost_days.put("holi", holiday(5))
    set_status(edit db, "asked", cancelled)
  }) is none
}

test "a loan is fixed once its period has begun" {
  expect on_tuesday().broken_rule("ravi", db => set_status(edit db, "lapsed", :accepted))
    == "a loan is fixed once its period has begun"
}

test "a period that has begun stays begun" {
  evening = bells_at(["17:00", "17:40", "18:20"])
  expect on_tuesday().broken_rule("principal", db => db.bells = evening)
    == "a period that has begun stays begun"
  expect on_tuesday().broken_rule("principal", db => {
    db.bells = evening
    db.last_bell_change = BellChange { made_on: march(2), next: slot(3, 1) }
  }) is none
}

test "no period begins before its bell" {
  expect on_tuesday().broken_rule("principal", db => {
    db.last_bell_change = BellChange { made_on: march(each(2, 3)), next: slot(3, 2) }
  }) == "no period begins before its bell"
}

// A change can't break this rule, since it ends by cancelling such a loan. So this asks what the
// rule does.
test "no loan makes its lender late, or gives anyone two classes" {
  var db = counted("9A History", 10)
  put_loan(edit db, "9A History", "9A Maths", slot(5, 3))
  expect lending.all_loans_stand(db, monday_afternoon)

  var late = copy db, clashing = copy db
  for day in [12, 19] { put_loan(edit late, "9A History", "9A Maths", slot(day, 3)) }
  put_loan(edit clashing, "9A History", "9A Maths", slot(2, 2))
  expect not lending.all_loans_stand(late, monday_afternoon)
  expect not lending.all_loans_stand(clashing, monday_afternoon)
}

test "removing lost days gives nobody two classes in the past" {
  var before = counted("9A History", 10)
  before.lost_days.put("trip", LostDays { ..holiday(2), class_ids: ["9B"] })
  put_loan(edit before, "9A History", "9A Maths", slot(2, 2))
  var after = copy before
  if each(true, false) {
    after.lost_days.remove("trip")
  } else {
    _ = after.lost_days.update("trip", trip => { trip.first_period = 3 })
  }

  expect rule_broken_between(before, after, tx_of("principal", moment(2, "09:10")))
    == "removing lost days gives nobody two classes in the past"
}

test "nobody writes a note in someone else's name" {
  note = Private("asked", Note { text: "Please" })
  expect on_tuesday().broken_rule("meera", db => db.notes.put(("asked", "meera"), note)) is none
  expect on_tuesday().broken_rule("ravi", db => db.notes.put(("asked", "meera"), note))
    == "nobody writes a note in someone else's name"
}
