// One dated week, for a class or for a teacher.
import time { Date }
import server/backend { Now, User }
import ../share/school_time { Bells, Slot, days_after, slots_of_days, today }
import ./access
import ./schedule
import ./state { State }
import ./subjects { SubjectLabel }

// `subject` is the one that has the period, which it may have borrowed.
pub data Lesson { slot: Slot, subject: SubjectLabel, lent_by: SubjectLabel?, lost_to: Text? }

// `next` is the first period that hasn't begun.
pub data Week { monday: Date, today: Date, next: Slot, bells: Bells, lessons: List<Lesson> }

// Each of these gives the week that has `day`, or else the one that has the next period.

export query of_class(_: User, db: State, now: Now, class_id: Text, day: Date?) -> Week {
  _ = access.class_name(db, class_id)
  week_of(db, [class_id], day, now)
}

export query mine(user: User, db: State, now: Now, day: Date?) -> Week {
  class_ids = db.subjects.all_with_key(it => it.teacher, user.id).map(row => row.value().class_id)
  var week = week_of(db, db.classes.all().keys().filter(id => class_ids.has(id)), day, now)
  week.lessons.retain(it => it.subject.teacher_id == user.id or it.lent_by?.teacher_id == user.id)
  week
}

pub fn week_of(db: State, class_ids: [Text], day: Date?, now: Moment) -> Week {
  next = db.next_slot(now)

  // Counting from the day after puts a Sunday with the week that's about to begin.
  monday = days_after(day else next.date, 1).monday()
  slots = slots_of_days(monday, days_after(monday, 5))
  lessons = class_ids.flat_map(class_id => slots.filter_map(slot => lesson_at(db, class_id, slot)))
  Week { monday, today: today(now), next, bells: db.bells, lessons }
}

// A loan that's over may name a subject that has since been removed.
fn lesson_at(db: State, class_id: Str, slot: Slot) -> Lesson? {
  subject = try label_if_there(db, schedule.holder_of(db, class_id, slot))
  lent_by = label_if_there(db, schedule.loan_of(db, class_id, slot)?.lender.subject_id)
  is_exam_time = db.exam is some(exam) and slot.date >= exam
  lost_to: Text? = if is_exam_time { "Exams" } else { schedule.lost_to(db, class_id, slot) }
  Lesson { slot, subject, lent_by, lost_to }
}

fn label_if_there(db: State, subject_id: Text?) -> SubjectLabel? {
  id = try subject_id
  if db.subjects.has(id) { subjects.label(db, id) } else { none }
}
