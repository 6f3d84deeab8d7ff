import tasks
import ../share/loan_status { Status }
import ../share/lost_days { LostDays }
import ../share/school_time {
  Slot, days_after, march, moment, monday_afternoon, slot, slots_of_days,
}
import ./lending { all_loans_stand }
import ./rows
import ./schedule
import ./testing/days { holiday }
import ./testing/saved_rows { loan, put_count, put_loan, ravi_needs, small_state }

// The status of each loan once the impossible ones are cancelled, in the order they were accepted.
fn settled(before: State) -> List<Status> {
  var db = copy before
  cancel_impossible_loans(edit db, monday_afternoon)
  db.loans.all().map(row => row.value().status)
}

test "a lender who falls behind gets back just what they need, the last accepted first" {
  var db = ravi_needs(9)
  for day in [26, 5, 12] { put_loan(edit db, "9A History", "9A Maths", slot(day, 3)) }
  expect settled(db) == [:accepted, :accepted, :accepted]
  db.lost_days.put("holiday", holiday(2))
  expect settled(db) == [:accepted, :accepted, :cancelled(:lender_cannot_spare)]
}

test "of two loans that were accepted in the same millisecond, the later period goes back first" {
  var db = ravi_needs(11)
  days = each([5, 12], [12, 5])
  for day in days {
    request = loan(db, "9A History", "9A Maths", slot(day, 3))
    accepted = Loan { ..request, status: :accepted, changed_at: monday_afternoon }
    db.loans.put("loan {db.loans.size()}", accepted)
  }

  expect settled(db).map(status => status is :accepted) == days.map(day => day == 5)
}

test "a loan on a lost day is cancelled, and doesn't cost its lender another" {
  var db = ravi_needs(10)
  for day in [5, 12] { put_loan(edit db, "9A History", "9A Maths", slot(day, 3)) }
  db.lost_days.put("holiday", holiday(5))
  expect settled(db) == [:cancelled(:period_lost), :accepted]
}

test "a loan that depended on a cancelled one is cancelled too" {
  var db = ravi_needs(11)
  put_count(edit db, "9A Maths", 7)
  put_loan(edit db, "9A History", "9A Maths", slot(5, 3))
  put_loan(edit db, "9A Maths", "9A Science", slot(8, 1))
  put_count(edit db, "9A History", 12)
  expect settled(db) == [:cancelled(:lender_cannot_spare), :cancelled(:lender_cannot_spare)]
}

test "a lender whom a cancellation puts behind also gets the last accepted back first" {
  var db = ravi_needs(11)
  put_count(edit db, "9A Maths", 6)
  put_loan(edit db, "9A Maths", "9A Science", slot(8, 1))
  put_loan(edit db, "9A History", "9A Maths", slot(5, 3))
  put_loan(edit db, "9A Maths", "9A Science", slot(15, 1))
  expect settled(db) == [:accepted, :accepted, :accepted]
  put_count(edit db, "9A History", 12)
  expect settled(db)
    == [:accepted, :cancelled(:lender_cannot_spare), :cancelled(:lender_cannot_spare)]
}

test "a lender who gets a period back gives up what they'd borrowed at that time" {
  var db = ravi_needs(1)
  put_count(edit db, "9B Maths", 3)
  put_loan(edit db, "9B Maths", "9B Science", slot(2, 2))
  put_loan(edit db, "9A History", "9A Maths", slot(2, 2))
  expect settled(db) == [:accepted, :accepted]
  put_count(edit db, "9B Maths", 4)
  expect settled(db) == [:cancelled(:lender_cannot_spare), :cancelled(:borrower_busy)]
}

test "a loan is spared if another cancellation gives its lender the period that they need" {
  var db = ravi_needs(10)
  put_count(edit db, "9B Maths", 3)
  put_loan(edit db, "9B Maths", "9B Science", slot(2, 2))
  put_loan(edit db, "9A History", "9A Maths", slot(2, 2))
  put_loan(edit db, "9A History", "9A Science", slot(5, 3))
  expect settled(db) == [:accepted, :accepted, :accepted]

  // Meera and Ravi each lose a period. Once she has 9B back, she can't take his class as well.
  db.lost_days.put("holiday", holiday(9))
  expect settled(db) == [:cancelled(:lender_cannot_spare), :cancelled(:borrower_busy), :accepted]
}

test "two teachers keep a swap that costs neither of them a period" {
  var db = ravi_needs(10)
  put_count(edit db, "9A Maths", 7)
  put_loan(edit db, "9A History", "9A Science", slot(5, 3))
  put_loan(edit db, "9A History", "9A Maths", slot(12, 3))
  put_loan(edit db, "9A Maths", "9A History", slot(8, 1))
  expect settled(db) == [:accepted, :accepted, :accepted]

  // Taking back the period that he lent Meera would only cost Ravi the one that she lent him.
  put_count(edit db, "9A History", 12)
  expect settled(db) == [:cancelled(:lender_cannot_spare), :accepted, :accepted]
}

test "of two loans that could complete a swap, the first accepted is kept" {
  var db = ravi_needs(12)
  put_count(edit db, "9A Maths", 7)
  for day in [12, 5] { put_loan(edit db, "9A History", "9A Maths", slot(day, 3)) }
  put_loan(edit db, "9A History", "9A Science", slot(19, 3))
  put_loan(edit db, "9A Maths", "9A History", slot(8, 1))
  off = Status.cancelled(:lender_cannot_spare)
  expect settled(db) == [:accepted, off, off, :accepted]
}

test "a swap isn't kept if the clock was set back past a period that one side's count left out" {
  var db = ravi_needs(12)
  db.counts.put("9A Maths", rows.Count { periods: 6, start: slot(8, 1), counted_on: march(7) })
  put_loan(edit db, "9A History", "9A Maths", slot(5, 3))
  put_loan(edit db, "9A Maths", "9A History", slot(8, 1))
  expect settled(db) == [:cancelled(:lender_cannot_spare), :cancelled(:lender_cannot_spare)]
}

test "a loan ends if the trip that freed its borrower is called off" {
  var db = ravi_needs(1)
  db.lost_days.put("trip", LostDays { ..holiday(2), class_ids: ["9B"] })
  put_loan(edit db, "9A History", "9A Maths", slot(2, 2))
  expect settled(db) == [:accepted]
  db.lost_days.remove("trip")
  expect settled(db) == [:cancelled(:borrower_busy)]
}

test "a teacher who takes a subject over isn't busy in the periods that it had borrowed" {
  var db = ravi_needs(1)
  put_count(edit db, "9B Maths", 1)
  db.timetable.put((5, 3, "9B"), "9B Maths")
  put_loan(edit db, "9B Maths", "9B Science", slot(5, 3))
  put_loan(edit db, "9A History", "9A Maths", slot(5, 3))
  _ = db.subjects.update("9A Maths", subject => { subject.teacher_id = "anjali" })
  expect settled(db) == [:accepted, :cancelled(:teacher_changed)]
}

test "a loan whose period has begun is left as it is" {
  var db = ravi_needs(99)
  put_loan(edit db, "9A History", "9A Maths", slot(5, 3))
  cancel_impossible_loans(edit db, moment(5, "09:50"))
  expect db.loans.all().values()[0].status == :accepted
}

// The school has 40 classes. History also has periods 4 to 8 of every day, and Meera has asked for
// all 1,560 of those in the next year.
fn flooded_with_requests() -> State {
  var db = ravi_needs(1)
  db.exam = days_after(march(2), 364)
  for number in 3..=40 { db.classes.put("class {number}", "{number}") }
  for weekday in 1..=6 {
    for period in 4..=8 { db.timetable.put((weekday, period, "9A"), "9A History") }
  }

  for at in slots_of_days(march(2), days_after(march(2), 363)) {
    if at.date.weekday() == 7 or not 4 <= at.period <= 8 { continue }
    db.loans.put("{at.rank()}", loan(db, "9A History", "9A Maths", at))
  }

  db
}

// In a test, CPU time is a count of calls and loop passes, so it's the same on any machine.
fn settled_in_time(db: State) -> List<Status> {
  tasks.isolated(limits: tasks.Limits { cpu: :total(1s) }, () => settled(db))
}

test "a teacher's many requests don't stop the principal from giving them another class" {
  var db = flooded_with_requests()
  for weekday in 1..=6 {
    for period in 4..=6 { db.timetable.put((weekday, period, "9B"), "9B Maths") }
  }

  statuses = settled_in_time(db)
  expect statuses.count(it => it == :cancelled(:borrower_busy)) == 936
  expect statuses.count(it => it == :asked) == 624
}

type Upset = none_at_all | other_class | lost | cleared

// Each of the five periods meets its own upset on every day, so the requests that stay are mixed
// in with those that go.
test "cancelling many requests takes little work, whatever the reasons" (upsets: [Upset; 5]) {
  set_time_limit(120s)
  var db = flooded_with_requests()
  for index, upset in upsets {
    period = index + 4
    for weekday in 1..=6 {
      if upset is :other_class { db.timetable.put((weekday, period, "9B"), "9B Maths") }
      if upset is :cleared { db.timetable.remove((weekday, period, "9A")) }
    }

    if upset is :lost {
      year = LostDays { ..holiday(2), last_day: days_after(march(2), 363) }
      db.lost_days.put("{period}", LostDays { ..year, first_period: period, last_period: period })
    }
  }

  expect settled_in_time(db).count(it => it == :asked)
    == 312 * upsets.count(it => it is :none_at_all)
}

type Member = Int where 0 <= it < 3
type Margin = Int where -1 <= it <= 1

// 9A's subjects, each with the periods in which both of its colleagues are free.
const lendable: [(Str, [Slot; 3])] = [
  ("9A Maths", [slot(8, 1), slot(15, 1), slot(22, 1)]),
  ("9A History", [slot(5, 3), slot(12, 3), slot(19, 3)]),
  ("9A Science", [slot(3, 1), slot(10, 1), slot(17, 1)]),
]

// Each deal is a lender, and which of the other two borrows. The counts then change to leave each
// subject with its margin.
test "no group of a class's cancelled loans could have been kept" (
  deals: [(Member, Bool); 7],
  margins: [Margin; 3],
) {
  var lent = small_state()
  for at, (lender, is_to_next) in deals {
    (lender_id, slots) = lendable[lender]
    free = slots.get(deals[..at].count(earlier => earlier.0 == lender)) else continue
    put_loan(edit lent, lender_id, lendable[(lender + if is_to_next { 1 } else { 2 }) % 3].0, free)
  }

  for member, (id, _) in lendable {
    available = schedule.periods_of(lent, id, slot(2, 1), slot(29, 1)).size
    put_count(edit lent, id, available - margins[member])
  }

  var db = copy lent
  cancel_impossible_loans(edit db, monday_afternoon)
  expect all_loans_stand(db, monday_afternoon)

  cancelled = lent.loans.all().to_list().filter(((id, was)) => db.loans.get(id) != was)
  for group in 1..1 << cancelled.size {
    var kept = copy db
    for bit, (id, was) in cancelled {
      if (group >> bit) & 1 == 1 { kept.loans.put(id, was) }
    }

    expect not all_loans_stand(kept, monday_afternoon)
  }
}
