// The exam date and the bells, which the principal sets.
import calls { Edit }
import time { Date }
import server/backend { Now, Staff, Tx, User }
import ../share/school_time { Bells, days_after, exams_have_begun, today }
import ./access
import ./projection
import ./rows { BellChange }
import ./state { State }

pub data Term { today: Date, exam: Date?, bells: Bells }

export query current(_: User, db: State, now: Now) -> Term {
  Term { today: today(now), exam: db.exam, bells: db.bells }
}

export mutation set_exam(_: Staff, edit db: State, edit tx: Tx, exam: Edit<Date?>) -> Date? {
  date = exam.over(db.exam) else fail calls.invalid("Enter the date of the first exam.")
  if db.exam != date { move_exam(edit db, date, tx.now) }
  date
}

pub fn move_exam(edit db: State, date: Date, now: Moment) {
  if not today(now) < date <= days_after(today(now), 366) {
    fail calls.invalid("Choose a date after today, and within a year.")
  }

  // A postponement can't be told from a new term, so this one test decides which it is.
  if exams_have_begun(db.exam, today(now)) {
    db.counts.clear()
  } else {
    projection.bring_counts_up_to_date(edit db, db.subjects.all().keys(), now)
  }

  db.exam = date
}

export mutation set_bells(_: Staff, edit db: State, edit tx: Tx, bells: Edit<Bells>) -> Bells {
  change_bells(edit db, bells.over(db.bells), tx.now)
  db.bells
}

pub fn change_bells(edit db: State, bells: Bells, now: Moment) {
  for (_, period, class_id) in db.timetable.all().keys() {
    if period > bells.size {
      class_name = access.class_name(db, class_id)
      fail calls.invalid("{class_name} still has a subject in period {period}. Clear that first.")
    }
  }

  db.last_bell_change = BellChange { made_on: today(now), next: db.next_slot(now) }
  db.bells = bells
}
