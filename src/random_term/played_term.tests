// A term that's being played, on the app's rows and on the slow model side by side.
import time { Date, TimeOfDay }
import server/backend { Tx }
import server/members { Members }
import server/saved_state
import ../../share/school_time { Bells, Slot, days_after, march, moment }
import ../asking { Pick }
import ../cancellations
import ../dry_runs { Proposal }
import ../rows
import ../slow_model { Deal, Lesson, Model, class_of, lessons_of_days }
import ../state { State }
import ../testing/saved_rows { put_account, rule_broken_between, tx_of, with_disabled }

pub const class_ids: [Str] = ["9A", "9B"]

const teacher_names: [Str] = ["meera", "ravi", "anjali"]

pub type Subject = Int where 0 <= it < 6
pub type Ahead = Int where 0 <= it <= 14
pub type Hour = Int where 1 <= it <= slow_model.max_hours
pub type Spare = Int where -1 <= it <= 2
pub type Weekday = Int where 1 <= it <= 6
pub type Choice = Int where 0 <= it < 12
pub type FromExam = Int where -2 <= it <= 2
pub type Teacher = Int where 0 <= it < 3
pub type Short = Int where 1 <= it <= 5
pub type Saturday = Int where 0 <= it <= 2  // in weeks from this one
pub type HalfHours = Int where 0 <= it <= 8

// `warned` is how many loans the page would have said that the latest change cancels. `on_screen`
// has the plan that was last looked at, which may be out of date by the time that it's sent.
pub data Term {
  db: State,
  accounts: Members,  // with nobody disabled
  model: Model,
  teacher_ids: List<Text>,
  subject_ids: List<Text>,
  changes: Int = 0,
  warned: Int = 0,
  on_screen: List<(Deal, Pick)> = [],
}

// Three teachers each take both classes. Those have two or three periods a day, so most periods
// have one teacher free.
pub fn new_term() -> Term {
  var model = Model { clock: 540, bells: [540, 600, 660], hours_begun: 1, exam: 17, teachers: [] }
  var db = State { exam: date_of(model.exam), bells: bells_of(model.bells) }
  subject_ids = List.filled_by(6, subject => Text("subject {subject}"))
  var accounts = saved_state.fake_tx("", moment(1, "00:00")).members, teacher_ids = List<Text>()
  for name in teacher_names {
    id = put_account(edit accounts, name)
    db.names.put(id, name)
    teacher_ids.push(id)
  }

  for name in class_ids { db.classes.put(name, name) }
  for subject, id in subject_ids {
    db.subjects.put(id, subject_row(subject, teacher_ids[subject % 3]))
    model.teachers.push(teacher_ids[subject % 3])
  }

  for class in 0..2 {
    for Lesson { day, hour, .. } in lessons_of_days(class, 1, 6) {
      if hour > 3 or (hour == 3 and day % 2 == class) { continue }
      subject = 3 * class + (day + hour + class * (1 + day % 2)) % 3
      db.timetable.put((day, hour, class_ids[class]), subject_ids[subject])
      model.weekly[(day, hour, class)] = subject
    }
  }

  Term { db, accounts, model, teacher_ids, subject_ids }
}

pub fn subject_row(subject: Int, teacher_id: Str) -> rows.Subject {
  rows.Subject { class_id: class_ids[class_of(subject)], name: "Subject", teacher_id, color: 0 }
}

pub fn date_of(day: Int) -> Date { days_after(march(1), day - 1) }
pub fn slot_of(lesson: Lesson) -> Slot { Slot { date: date_of(lesson.day), period: lesson.hour } }

pub fn bells_of(minutes: [Int]) -> Bells {
  Bells.of(minutes.filter_map(it => TimeOfDay.of(it / 60, it % 60, 0))) else panic("not rising")
}

// No two changes are made in the same millisecond, so it's clear which was accepted last.
pub fn Term.now(self) -> Moment {
  moment(1, "00:00") + 24h * (@model.today - 1) + 1m * @model.clock + 1ms * @changes
}

// Makes a change as the store does, and returns whether it was saved.
pub fn Term.saves<E>(edit self, user_id: Str, change: fn(edit State, edit Tx) fails E) -> Bool {
  @changes += 1
  var after = copy @db, tx = tx_of(user_id, @now())
  tx.members = with_disabled(@accounts, @model.disabled)
  change(edit after, edit tx) catch _ { return false }
  cancellations.cancel_impossible_loans(edit after, tx.now)
  expect rule_broken_between(@db, after, tx) is none
  @db = after
  true
}

// Asks what a change would cancel, as the page does, and then makes it as the principal.
pub fn Term.sets_up<E>(
  edit self,
  proposal: Proposal,
  change: fn(edit State, edit Tx) fails E,
) -> Bool {
  @warned = dry_runs.cancelled_by(@db, proposal, @now()).size catch _ { 0 }
  @saves("principal", change)
}
