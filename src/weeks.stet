// One dated week, for a class or for a teacher.
import time { Date }
import server/backend { Now, User }
import ../share/school_time { Bells, Slot, days_after, first_slot, slots_of_days, today }
import ./access
import ./account
import ./loan_text
import ./rows { Loan, Party }
import ./schedule
import ./state { State }
import ./subjects { SubjectLabel }

// `subject` is the one that has the period, which it may have borrowed.
pub data Lesson { slot: Slot, subject: SubjectLabel, lent_by: SubjectLabel?, lost_to: Text? }

// `next` is the first period that hasn't begun. `saturday_follows` is a weekday, if any of the
// week's classes has a make-up day.
pub data Week {
  monday: Date,
  today: Date,
  next: Slot,
  bells: Bells,
  saturday_follows: Int?,
  lessons: List<Lesson>,
}

fn Week.slots(self) -> List<Slot> { slots_of_days(@monday, days_after(@monday, 5)) }

// Each of these gives the week that has `day`, or else the one that has the next period.

export query of_class(_: User, db: State, now: Now, class_id: Text, day: Date?) -> Week {
  _ = access.class_name(db, class_id)
  class_week(db, class_id, day, now)
}

// In each period, the first of these that applies says what a teacher is shown.
// 1. If it has begun and they borrowed a class, that one alone, whatever has changed since.
// 2. Otherwise, each lesson that the present timetable gives them, or that they lent or borrowed.
export query mine(user: User, db: State, now: Now, day: Date?) -> Week {
  taught = db.subjects.all_with_key(it => it.teacher, user.id).map(row => row.value().class_id)
  class_ids = db.classes.all().keys().filter(id => taught.has(id))
  frame = empty_week(db, class_ids, day, now)

  borrowed = begun_loans_to(db, user, frame).map(loan => borrowed_lesson(db, loan))
  other_slots = frame.slots().filter(slot => borrowed.all(it => it.slot != slot))
  timetabled = class_ids.flat_map(class_id => {
    other_slots.filter_map(slot => teachers_lesson(db, user.id, class_id, slot, frame.next))
  })

  Week { ..frame, lessons: timetabled + borrowed }
}

// The loans to this teacher whose periods are in the week, and have begun.
fn begun_loans_to(db: State, user: User, week: Week) -> List<Loan> {
  (start, end) = (first_slot(week.monday), min(week.next, first_slot(days_after(week.monday, 6))))
  access.loans_of(db, user).filter_map(((_, loan)) => {
    is_theirs = loan.status == :accepted and loan.borrower.teacher_id == user.id
    if is_theirs and start <= loan.slot < end { some(copy loan) } else { none }
  })
}

// A class's lesson as it's shown to this teacher, if it concerns them.
fn teachers_lesson(db: State, teacher_id: Str, class_id: Str, slot: Slot, next: Slot) -> Lesson? {
  lesson = try lesson_at(db, class_id, slot)
  if schedule.loan_of(db, class_id, slot) is some(loan) {
    // It names whoever borrowed it, and not someone who has taken their subject over.
    is_party = loan.borrower.teacher_id == teacher_id or lesson.lent_by?.teacher_id == teacher_id
    if not is_party { return none }
    return Lesson { ..lesson, subject: label_in_loan(db, loan, loan.borrower) }
  }

  if lesson.subject.teacher_id != teacher_id { return none }
  if slot < next and gives_way_to_make_up_day(db, lesson) { none } else { lesson }
}

// A timetable that has changed since a make-up day can seem to have given a teacher two classes
// then. They're shown the one that followed the weekday, and not the one that kept its Saturday.
fn gives_way_to_make_up_day(db: State, lesson: Lesson) -> Bool {
  SubjectLabel { class_id, teacher_id, .. } = lesson.subject
  lesson.lost_to is none
    and db.make_up_days.has(lesson.slot.date)
    and followed(db, class_id, lesson.slot.date) is none
    and schedule.has_other_class(db, teacher_id, class_id, lesson.slot)
}

fn borrowed_lesson(db: State, loan: Loan) -> Lesson {
  Lesson {
    slot: loan.slot,
    subject: label_in_loan(db, loan, loan.borrower),
    lent_by: label_in_loan(db, loan, loan.lender),
    lost_to: schedule.lost_to(db, loan.class_id, loan.slot),
  }
}

// One of a loan's subjects with the teacher that it had then, even if it has since been removed.
fn label_in_loan(db: State, loan: Loan, party: Party) -> SubjectLabel {
  SubjectLabel {
    id: party.subject_id,
    name: loan_text.subject_name(db, party),
    class_id: loan.class_id,
    class_name: loan_text.class_name(db, loan),
    teacher_id: party.teacher_id,
    teacher: account.name_of(db, party.teacher_id),
    color: db.subjects.get(party.subject_id)?.color else 0,
  }
}

pub fn class_week(db: State, class_id: Text, day: Date?, now: Moment) -> Week {
  frame = empty_week(db, [class_id], day, now)
  Week { ..frame, lessons: frame.slots().filter_map(slot => lesson_at(db, class_id, slot)) }
}

fn empty_week(db: State, class_ids: [Text], day: Date?, now: Moment) -> Week {
  next = db.next_slot(now)

  // Counting from the day after puts a Sunday with the week that's about to begin.
  monday = days_after(day else next.date, 1).monday()
  saturday_follows = class_ids.filter_map(id => followed(db, id, days_after(monday, 5))).first()
  Week { monday, today: today(now), next, bells: db.bells, saturday_follows, lessons: [] }
}

// The other weekday that a class follows on this date, if it has a make-up day.
fn followed(db: State, class_id: Str, date: Date) -> Int? {
  weekday = schedule.weekday_for(db, class_id, date)
  if weekday == date.weekday() { none } else { weekday }
}

// A loan that's over may name a subject that has since been removed.
fn lesson_at(db: State, class_id: Str, slot: Slot) -> Lesson? {
  subject = try label_if_there(db, schedule.holder_of(db, class_id, slot))
  lent_by = label_if_there(db, schedule.loan_of(db, class_id, slot)?.lender.subject_id)
  is_exam_time = db.exam is some(exam) and slot.date >= exam
  lost_to: Text? = if is_exam_time { "Exams" } else { schedule.lost_to(db, class_id, slot) }
  Lesson { slot, subject, lent_by, lost_to }
}

fn label_if_there(db: State, subject_id: Text?) -> SubjectLabel? {
  id = try subject_id
  if db.subjects.has(id) { subjects.label(db, id) } else { none }
}
