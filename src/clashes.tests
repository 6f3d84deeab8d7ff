import ../share/lost_days { LostDays }
import ../share/school_time { march, moment, monday_afternoon, slot }
import ./calendar
import ./rows { MakeUpDay, Subject }
import ./subjects
import ./testing/days { holiday }
import ./testing/saved_rows { Situation, put_loan, rule_broken_between, small_state, tx_of }
import ./weekly { Cell }

// Sat 13 follows Tuesday for 9A, which has Meera in period 1 and Ravi in period 2.
fn split_saturday() -> State {
  var db = small_state()
  db.make_up_days.put(march(13), MakeUpDay { follows: 2, class_ids: ["9A"] })
  db
}

// Meera would have 9B in period 1 too, if it weren't on a trip.
fn with_trip() -> State {
  var db = split_saturday()
  db.timetable.put((6, 1, "9B"), "9B Maths")
  db.lost_days.put("trip", LostDays { ..holiday(13), class_ids: ["9B"] })
  db
}

fn cell(class_id: Str, weekday: Int, period: Int) -> Cell {
  Cell { class_id, weekday, period, subject_id: none }
}

const meera_twice =
  "That would give meera both 9A and 9B in period 1 of the make-up day on Sat 13 Mar."

test "a weekly period isn't given to a teacher who has another class then on a make-up day" {
  var db = split_saturday()
  weekly.place(edit db, cell("9B", 6, 2), "9B Maths", monday_afternoon)
  weekly.place(edit db, cell("9B", 6, 3), "9B Maths", monday_afternoon)
  (wanted, subject_id, period) =
    each((cell("9B", 6, 1), "9B Maths", 1), (cell("9A", 2, 3), "9A Maths", 3))
  expect weekly.place(edit db, wanted, subject_id, monday_afternoon) fails e
    and e.message
      == "That would give meera both 9A and 9B in period {period} of the make-up day on Sat 13 Mar. "
        + "One of them has to lose that period, or both follow the same timetable."
}

test "a period of a make-up day stops holding up the timetable once it has begun" {
  var early = split_saturday(), late = split_saturday()
  expect weekly.place(edit early, cell("9B", 6, 1), "9B Maths", moment(13, "08:29")) fails _
  weekly.place(edit late, cell("9B", 6, 1), "9B Maths", moment(13, "08:30"))

  // If the clock is then set back, other changes can still be saved.
  var after = copy late
  set_back = moment(13, "08:00")
  weekly.place(edit after, cell("9B", 1, 5), "9B Maths", set_back)
  expect rule_broken_between(late, after, tx_of("principal", set_back)) is none
}

test "a subject isn't handed to a teacher who has another class then on a make-up day" {
  var db = split_saturday()
  db.subjects.put("9B Art", Subject { class_id: "9B", name: "Art", teacher_id: "ravi", color: 0 })
  db.timetable.put((6, 1, "9B"), "9B Art")
  art = Subject { class_id: "9B", name: "Art", teacher_id: "meera", color: 0 }
  expect subjects.save_over(edit db, "9B Art", art, monday_afternoon) fails e
    and e.message.starts_with(meera_twice)
}

test "lost days that keep a teacher's classes apart can't be removed, before the day or after" {
  (now, advice) = each(
    (monday_afternoon, "One of them has to lose that period, or both follow the same timetable."),
    (moment(15, "08:00"), "First add the days that really were lost."),
  )
  var db = with_trip(), covered = with_trip()
  expect calendar.reopen_days(edit db, "trip", now) fails e
    and e.message == "{meera_twice} {advice}"
  covered.lost_days.put("assembly", LostDays { ..holiday(13), last_period: 1, class_ids: ["9A"] })
  calendar.reopen_days(edit covered, "trip", now)
}

test "a loan frees its lender only once it has been held" {
  var early = with_trip()
  put_loan(edit early, "9A Maths", "9A Science", slot(13, 1))
  var late = copy early
  expect calendar.reopen_days(edit early, "trip", moment(13, "08:29")) fails _
  calendar.reopen_days(edit late, "trip", moment(13, "08:30"))
}

test "whoever has taken a subject over didn't have the make-up period that it borrowed" {
  var db = with_trip()
  put_loan(edit db, "9A Maths", "9A Science", slot(13, 1))
  science = Subject { class_id: "9A", name: "Science", teacher_id: "meera", color: 0 }
  subjects.save_over(edit db, "9A Science", science, moment(15, "08:00"))
  calendar.reopen_days(edit db, "trip", moment(15, "08:00"))
}

test "the store's rules refuse any change that gives a teacher two classes on a make-up day" {
  (now, rule) = each(
    (monday_afternoon, "a make-up day gives no teacher two classes"),
    (moment(15, "08:00"), "removing lost days gives nobody two classes in the past"),
  )
  on_trip = Situation { db: with_trip(), now }
  expect on_trip.broken_rule("principal", db => db.lost_days.remove("trip")) == rule
}
