// One dated week, for a class or for a teacher.
import time { Date }
import server/backend { Now, User }
import ../share/school_time { Bells, Slot, days_after, first_slot, slots_of_days, today }
import ./access
import ./account
import ./loan_text
import ./rows { Loan, Party }
import ./schedule
import ./state { State }
import ./subjects { SubjectLabel }

// `subject` is the one that has the period, which it may have borrowed.
pub data Lesson { slot: Slot, subject: SubjectLabel, lent_by: SubjectLabel?, lost_to: Text? }

// `next` is the first period that hasn't begun. `saturday_follows` is a weekday, if any of the
// week's classes has a make-up day.
pub data Week {
  monday: Date,
  today: Date,
  next: Slot,
  bells: Bells,
  saturday_follows: Int?,
  lessons: List<Lesson>,
}

// Each of these gives the week that has `day`, or else the one that has the next period.

export query of_class(_: User, db: State, now: Now, class_id: Text, day: Date?) -> Week {
  _ = access.class_name(db, class_id)
  week_of(db, [class_id], day, now)
}

export query mine(user: User, db: State, now: Now, day: Date?) -> Week {
  class_ids = db.subjects.all_with_key(it => it.teacher, user.id).map(row => row.value().class_id)
  var week = week_of(db, db.classes.all().keys().filter(id => class_ids.has(id)), day, now)

  // Whoever takes a subject over didn't teach the periods that it had borrowed.
  for edit lesson in week.lessons {
    loan = schedule.loan_of(db, lesson.subject.class_id, lesson.slot) else continue
    lesson.subject = label_in_loan(db, loan, loan.borrower)
  }

  week.lessons.retain(it => it.subject.teacher_id == user.id or it.lent_by?.teacher_id == user.id)

  // A timetable that has changed since a make-up day can seem to have given them two classes then.
  held = week.lessons.filter(it => {
    it.slot < week.next and it.subject.teacher_id == user.id and it.lost_to is none
  })

  made_up = held.filter(it => followed(db, it.subject.class_id, it.slot.date) is not none)
  week.lessons.retain(it => {
    not held.has(it) or made_up.all(other => other.slot != it.slot or other == it)
  })

  // A loan that was held says where they were, whatever the timetable has said since.
  end = min(week.next, first_slot(days_after(week.monday, 6)))
  for (_, loan) in access.loans_of(db, user) {
    is_held = loan.status == :accepted and first_slot(week.monday) <= loan.slot < end
    if not is_held or loan.borrower.teacher_id != user.id { continue }
    week.lessons.retain(it => it.slot != loan.slot)
    week.lessons.push(borrowed_lesson(db, loan))
  }

  week
}

fn borrowed_lesson(db: State, loan: Loan) -> Lesson {
  Lesson {
    slot: loan.slot,
    subject: label_in_loan(db, loan, loan.borrower),
    lent_by: label_in_loan(db, loan, loan.lender),
    lost_to: schedule.lost_to(db, loan.class_id, loan.slot),
  }
}

// One of a loan's subjects with the teacher that it had then, even if it has since been removed.
fn label_in_loan(db: State, loan: Loan, party: Party) -> SubjectLabel {
  SubjectLabel {
    id: party.subject_id,
    name: loan_text.subject_name(db, party),
    class_id: loan.class_id,
    class_name: loan_text.class_name(db, loan),
    teacher_id: party.teacher_id,
    teacher: account.name_of(db, party.teacher_id),
    color: db.subjects.get(party.subject_id)?.color else 0,
  }
}

pub fn week_of(db: State, class_ids: [Text], day: Date?, now: Moment) -> Week {
  next = db.next_slot(now)

  // Counting from the day after puts a Sunday with the week that's about to begin.
  monday = days_after(day else next.date, 1).monday()
  saturday = days_after(monday, 5)
  slots = slots_of_days(monday, saturday)
  lessons = class_ids.flat_map(class_id => slots.filter_map(slot => lesson_at(db, class_id, slot)))
  saturday_follows = class_ids.filter_map(id => followed(db, id, saturday)).first()
  Week { monday, today: today(now), next, bells: db.bells, saturday_follows, lessons }
}

// The other weekday that a class follows on this date, if it has a make-up day.
fn followed(db: State, class_id: Str, date: Date) -> Int? {
  weekday = schedule.weekday_for(db, class_id, date)
  if weekday == date.weekday() { none } else { weekday }
}

// A loan that's over may name a subject that has since been removed.
fn lesson_at(db: State, class_id: Str, slot: Slot) -> Lesson? {
  subject = try label_if_there(db, schedule.holder_of(db, class_id, slot))
  lent_by = label_if_there(db, schedule.loan_of(db, class_id, slot)?.lender.subject_id)
  is_exam_time = db.exam is some(exam) and slot.date >= exam
  lost_to: Text? = if is_exam_time { "Exams" } else { schedule.lost_to(db, class_id, slot) }
  Lesson { slot, subject, lent_by, lost_to }
}

fn label_if_there(db: State, subject_id: Text?) -> SubjectLabel? {
  id = try subject_id
  if db.subjects.has(id) { subjects.label(db, id) } else { none }
}
