import ../share/lost_days { LostDays }
import ../share/school_time { april, march, moment, monday_afternoon }
import ./rows { MakeUpDay }
import ./testing/days { holiday }
import ./testing/saved_rows { counted, small_state }

fn history(db: State, now: Moment = monday_afternoon) -> Outlook {
  outlook(db, "9A History", now) else panic("it has no count")
}

// History's periods are on 2, 4, 5, 9, 11, 12, 16, 18, 19, 23, 25 and 26 March, and would go on
// with 30 March and 1 April.
test "a subject finishes in the last period that it needs" {
  (needed, finish) = each(
    (0, Finish.done),
    (1, Finish.on(march(2))),
    (12, Finish.on(march(26))),
    (13, Finish.on(march(30))),
    (14, Finish.on(april(1))),
    (999, Finish.not_in_sight),
  )
  expect history(counted("9A History", needed)) == Outlook { needed, available: 12, finish }
}

test "a period on the day of the exam is too late" {
  expect outlook(counted("9A Maths", 8), "9A Maths", monday_afternoon)
    == Outlook { needed: 8, available: 7, finish: :on(march(29)) }
}

test "a subject has no finishing date without a count, or without any periods" {
  expect outlook(small_state(), "9A Science", monday_afternoon) is none
  var db = counted("9A Science", 1)
  db.timetable.remove((3, 1, "9A"))
  expect outlook(db, "9A Science", monday_afternoon)?.finish == :not_in_sight
}

test "a subject loses only the periods that lost days cover, and each only once" {
  var db = counted("9A History", 10)
  db.lost_days.put("two days", LostDays { ..holiday(4), last_day: march(5) })
  db.lost_days.put("the same day", holiday(4))
  db.lost_days.put("another class", LostDays { ..holiday(9), class_ids: ["9B"] })
  db.lost_days.put("afternoon", LostDays { ..holiday(11), first_period: 3 })
  db.lost_days.put("morning", LostDays { ..holiday(12), last_period: 3 })
  expect history(db) == Outlook { needed: 10, available: 9, finish: :on(march(30)) }
}

test "a count goes down as each period begins, so the finishing date stays put" {
  db = counted("9A History", 5)
  finish = Finish.on(march(11))
  expect history(db, moment(4, "09:09")) == Outlook { needed: 4, available: 11, finish }
  expect history(db, moment(4, "09:10")) == Outlook { needed: 3, available: 10, finish }
  expect history(db, moment(20, "12:00")) == Outlook { needed: 0, available: 3, finish: :done }
}

test "a closure that's entered afterward puts its periods back on the count" {
  var db = counted("9A History", 5)
  db.lost_days.put("rain", holiday(2))
  expect history(db, moment(3, "12:00")).needed == 5
}

test "a count stops going down when the exams begin" {
  expect history(counted("9A History", 14), moment(31, "12:00"))
    == Outlook { needed: 2, available: 0, finish: :on(april(2)) }
}

test "a period that's over isn't available again if the clock is set back" {
  var db = counted("9A History", 5)
  bring_counts_up_to_date(edit db, ["9A History"], moment(4, "12:00"))
  expect history(db, moment(4, "08:00"))
    == Outlook { needed: 3, available: 10, finish: :on(march(11)) }
}

test "a make-up day's periods take the place of Saturday's, for its own classes" {
  var db = counted("9A History", 8)
  for period in [1, 2] { db.timetable.put((6, period, "9A"), "9A History") }
  (day, available) = each(
    (MakeUpDay { follows: 2 }, 19),
    (MakeUpDay { follows: 3, class_ids: ["9A"] }, 18),
    (MakeUpDay { follows: 3, class_ids: ["9B"] }, 20),
  )
  db.make_up_days.put(march(13), day)
  expect history(db).available == available
}

test "a make-up day after the exam brings a late subject's finish forward" {
  var db = counted("9A History", 16)
  expect history(db).finish == :on(april(6))
  db.make_up_days.put(april(3), MakeUpDay { follows: 5 })
  expect history(db) == Outlook { needed: 16, available: 12, finish: :on(april(3)) }
}
