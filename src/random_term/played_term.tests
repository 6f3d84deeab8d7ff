// A term that's being played, on the app's rows and on the slow model side by side.
import time { Date, TimeOfDay }
import server/backend { Tx }
import server/members { Members }
import server/saved_state
import ../../share/school_time { Bells, Slot, days_after, march, moment }
import ../asking { Pick }
import ../cancellations
import ../dry_runs { Proposal }
import ../rows
import ../slow_model { Deal, Lesson, Model, class_of, lessons_of_days }
import ../state { State }
import ../testing/saved_rows { put_account, rule_broken_between, tx_of, with_disabled }

pub const class_ids: [Str] = ["9A", "9B"]
const teacher_names: [Str] = ["meera", "ravi", "anjali"]

// Each class has three subjects, which begin with one teacher each.
pub type Class = Int where 0 <= it < 2
pub type Teacher = Int where 0 <= it < 3
pub type Subject = Int where 0 <= it < 6

pub fn subject_of(class: Class, first_teacher: Teacher) -> Subject { 3 * class + first_teacher }
fn first_teacher_of(subject: Subject) -> Teacher { subject % 3 }
pub fn other_class(class: Class) -> Class { 1 - class }

// The subject that began with the same teacher.
pub fn in_other_class(subject: Subject) -> Subject {
  subject_of(other_class(class_of(subject)), first_teacher_of(subject))
}

// The other two subjects of its class.
pub fn classmates_of(subject: Subject) -> List<Subject> {
  [1, 2].map(on => subject_of(class_of(subject), (first_teacher_of(subject) + on) % 3))
}

pub type Weekday = Int where 1 <= it <= 6
pub type Hour = Int where 1 <= it <= slow_model.max_hours
pub type Ahead = Int where 0 <= it <= 14  // in days from today

// A place in a list, which may be past its end.
pub type Place = Int where 0 <= it < 12

// Counts round the list as often as it takes. It's none if the list is empty.
pub fn item_at<T: Copy>(listed: [T], place: Place) -> T? {
  if listed.is_empty() { none } else { copy listed[place % listed.size] }
}

// `warned` is how many loans the page would have said that the latest change cancels. `on_screen`
// has the plan that was last looked at, which may be out of date by the time that it's sent.
pub data Term {
  db: State,
  accounts: Members,  // with nobody disabled
  model: Model,
  teacher_ids: List<Text>,
  newcomer_id: Text,  // a fourth teacher, who begins with no subject
  subject_ids: List<Text>,
  changes: Int = 0,
  warned: Int = 0,
  on_screen: List<(Deal, Pick)> = [],
}

// Three teachers each take both classes. Those have two or three periods a day, so most periods
// have one teacher free.
pub fn new_term() -> Term {
  var model = Model { clock: 540, bells: [540, 600, 660], hours_begun: 1, exam: 17, teachers: [] }
  var db = State { exam: date_of(model.exam), bells: bells_of(model.bells) }
  subject_ids = List.filled_by(6, subject => Text("subject {subject}"))
  var accounts = saved_state.fake_tx("", moment(1, "00:00")).members, teacher_ids = List<Text>()
  for name in teacher_names {
    id = put_account(edit accounts, name)
    db.names.put(id, name)
    teacher_ids.push(id)
  }

  newcomer_id = put_account(edit accounts, "kiran")
  db.names.put(newcomer_id, "kiran")

  for name in class_ids { db.classes.put(name, name) }
  for subject, id in subject_ids {
    teacher_id = teacher_ids[first_teacher_of(subject)]
    db.subjects.put(id, subject_row(subject, teacher_id))
    model.teachers.push(teacher_id)
  }

  for class in 0..2 {
    for Lesson { day, hour, .. } in lessons_of_days(class, 1, 6) {
      has_third_hour = day % 2 != class
      if hour > 3 or (hour == 3 and not has_third_hour) { continue }

      // The teachers take turns, with 9B one or two turns ahead so that none has both classes.
      turns_ahead = if class == 0 { 0 } else { 1 + day % 2 }
      subject = subject_of(class, (day + hour + turns_ahead) % 3)
      db.timetable.put((day, hour, class_ids[class]), subject_ids[subject])
      model.weekly[(day, hour, class)] = subject
    }
  }

  Term { db, accounts, model, teacher_ids, newcomer_id, subject_ids }
}

pub fn subject_row(subject: Int, teacher_id: Str) -> rows.Subject {
  rows.Subject { class_id: class_ids[class_of(subject)], name: "Subject", teacher_id, color: 0 }
}

pub fn date_of(day: Int) -> Date { days_after(march(1), day - 1) }
pub fn slot_of(lesson: Lesson) -> Slot { Slot { date: date_of(lesson.day), period: lesson.hour } }

pub fn bells_of(minutes: [Int]) -> Bells {
  Bells.of(minutes.filter_map(it => TimeOfDay.of(it / 60, it % 60, 0))) else panic("not rising")
}

// No two changes are made in the same millisecond, so it's clear which was accepted last.
pub fn Term.now(self) -> Moment {
  moment(1, "00:00") + 24h * (@model.today - 1) + 1m * @model.clock + 1ms * @changes
}

// Makes a change as the store does, and returns whether it was saved.
pub fn Term.saves<E>(edit self, user_id: Str, change: fn(edit State, edit Tx) fails E) -> Bool {
  @changes += 1
  var after = copy @db, tx = tx_of(user_id, @now())
  tx.members = with_disabled(@accounts, @model.disabled)
  change(edit after, edit tx) catch _ { return false }
  cancellations.cancel_impossible_loans(edit after, tx.now)
  expect rule_broken_between(@db, after, tx) is none
  @db = after
  true
}

// Asks what a change would cancel, as the page does, and then makes it as the principal.
pub fn Term.sets_up<E>(
  edit self,
  proposal: Proposal,
  change: fn(edit State, edit Tx) fails E,
) -> Bool {
  @warned = dry_runs.cancelled_by(@db, proposal, @now()).size catch _ { 0 }
  @saves("principal", change)
}
