// What the rules in state.stet come to for a teacher. Nothing here runs. Each is proved of any
// saved rows that those rules let through.
import time { Date }
import server/backend { Now, Tx }
import ../share/school_time { Slot, first_slot, today }
import ./changes
import ./clashes
import ./lending
import ./meaning
import ./projection
import ./rows { Count, Loan }
import ./schedule
import ./state { State }

// Whoever has lent a period that's still to come finishes before the exam.
pub proof fn no_lender_is_late(db: State, now: Moment, loan_id: Text) {
  require lending.all_loans_stand(db, now)
  claim if db.loans.row(loan_id) is some(loan)
      and loan.status == :accepted
      and loan.slot >= db.next_slot(now) {
    projection.outlook(db, loan.lender.subject_id, now) is some(outlook)
      and db.exam is some(exam)
      and (outlook.finish is :done or (outlook.finish is :on(date) and date < exam))
  }
}

// The same, going by the saved rows alone. From when they gave their count until the exam, they
// have at least that many lessons. That doesn't depend on the time, so it lasts between changes.
pub proof fn every_lender_has_enough_lessons(
  db: State,
  now: Moment,
  loan_id: Text,
  lessons: [Slot],
) {
  require lending.all_loans_stand(db, now)
  claim if db.loans.row(loan_id) is some(loan)
      and loan.status == :accepted
      and loan.slot >= db.next_slot(now) {
    db.counts.row(loan.lender.subject_id) is some(count)
      and db.exam is some(exam)
      and if meaning.are_lessons(
        lessons,
        db,
        loan.lender.subject_id,
        count.start,
        first_slot(exam),
      ) {
        lessons.size >= meaning.needed_from_start(db, loan.lender.subject_id, count)
      }
  }

  if db.loans.row(loan_id) is some(loan)
      and loan.status == :accepted
      and loan.slot >= db.next_slot(now) {
    subject_id = loan.lender.subject_id
    prove projection.outlook(db, subject_id, now) is some(outlook) and outlook.spare() >= 0
    if db.counts.row(subject_id) is some(count)
        and db.exam is some(exam)
        and meaning.are_lessons(lessons, db, subject_id, count.start, first_slot(exam)) {
      outlook_is_right(db, now, subject_id, count, exam, lessons)
    }
  }
}

// Once the exams have begun, no change leaves a period on loan on the strength of the old counts.
// Until the next date is set nothing is lent, and the change that sets it leaves no count to go by.
pub proof fn old_counts_lend_nothing(before: State, after: State, tx: Tx, exam: Date, id: Text) {
  require before.exam == exam and exam <= today(tx.now)
  require changes.counts_end_with_their_term(before, after, tx)
  require lending.all_loans_stand(after, tx.now)
  claim after.exam == exam or after.counts.row(id) is none
  claim if after.loans.row(id) is some(loan) and loan.status == :accepted {
    loan.slot < after.next_slot(tx.now)
  }
}

// Of a subject's lessons between its count and the exam, those that have begun are taken off the
// count, and no others. The rest are available, and it finishes with the last one that it needs.
pub proof fn outlook_is_right(
  db: State,
  now: Moment,
  subject_id: Text,
  count: Count,
  exam: Date,
  lessons: [Slot],
) {
  require db.counts.row(subject_id) == count and db.exam == exam
  require meaning.are_lessons(lessons, db, subject_id, count.start, first_slot(exam))
  claim if projection.outlook(db, subject_id, now) returns found {
    held = lessons.count(slot => slot < db.next_slot(now))
    needed = meaning.needed_from_start(db, subject_id, count)
    found is some(outlook)
      and outlook.needed == max(0, needed - held)
      and outlook.available == lessons.size - held
      and if needed <= held {
        outlook.finish is :done
      } else if needed <= lessons.size {
        outlook.finish == :on(lessons[needed - 1].date)
      } else {
        outlook.finish is :not_in_sight or (outlook.finish is :on(date) and date >= exam)
      }
  }

  next = max(count.start, db.next_slot(now))
  if schedule.periods_of(db, subject_id, count.start, min(next, first_slot(exam))) returns over
      and schedule.periods_of(db, subject_id, next, first_slot(exam)) returns coming {
    prove every slot in over { slot < db.next_slot(now) }
    prove every slot in coming { slot >= db.next_slot(now) }
    prove meaning.are_lessons(over + coming, db, subject_id, count.start, first_slot(exam))
    same_members_sorted(lessons, over + coming, (a, b) => a < b)
    prove lessons.count(slot => slot < db.next_slot(now)) == over.size
    prove meaning.needed_from_start(db, subject_id, Count { ..count, taught: count.taught + over })
      == meaning.needed_from_start(db, subject_id, count) - over.size
  }
}

// These two show that the timetable never has a clash in a period that's still to come, since a
// school begins with no make-up day, and time only leaves fewer such periods.
pub proof fn ordinary_days_have_no_clash(db: State, slot: Slot) {
  require clashes.in_weekly_timetable(db) is none
  claim db.make_up_days.has(slot.date) or meaning.has_no_clash(db, slot)
}

pub proof fn no_change_makes_a_clash(before: State, after: State, tx: Tx) {
  require meaning.has_no_clash_from(before, before.next_slot(tx.now))
  require after.next_slot(tx.now) >= before.next_slot(tx.now)
  require clashes.in_weekly_timetable(after) is none
  require changes.make_up_days_have_no_new_clash(before, after, tx)
  claim meaning.has_no_clash_from(after, after.next_slot(tx.now))

  prove every slot: Slot {
    after.make_up_days.has(slot.date) or meaning.has_no_clash(after, slot)
  } by {
    ordinary_days_have_no_clash(after, slot)
  }
}

// In no period that's still to come do two classes have the same teacher.
pub proof fn no_teacher_has_two_classes(db: State, now: Moment, slot: Slot, a: Text, b: Text) {
  require lending.all_loans_stand(db, now) and meaning.has_no_clash_from(db, db.next_slot(now))
  require slot >= db.next_slot(now) and db.classes.has(a) and db.classes.has(b) and a != b
  claim if schedule.teacher_of(db, a, slot) is some(teacher_id) {
    schedule.teacher_of(db, b, slot) != teacher_id
  }

  if schedule.teacher_of(db, a, slot) is some(teacher_id) {
    no_teacher_is_expected_twice(db, now, slot, teacher_id, a, b)
  }
}

// The same, going by the saved rows alone.
pub proof fn no_teacher_is_expected_twice(
  db: State,
  now: Moment,
  slot: Slot,
  teacher_id: Text,
  a: Text,
  b: Text,
) {
  require lending.all_loans_stand(db, now) and meaning.has_no_clash_from(db, db.next_slot(now))
  require slot >= db.next_slot(now) and db.classes.has(a) and db.classes.has(b) and a != b
  claim not (meaning.expects(db, a, teacher_id, slot) and meaning.expects(db, b, teacher_id, slot))

  // The timetable doesn't give them both, so they'd have borrowed one while they had the other.
  if meaning.expects(db, a, teacher_id, slot) and meaning.expects(db, b, teacher_id, slot) {
    second_class_is_timetabled(db, now, slot, teacher_id, a, b)
    second_class_is_timetabled(db, now, slot, teacher_id, b, a)
    prove meaning.has_no_clash(db, slot)
  }
}

proof fn second_class_is_timetabled(
  db: State,
  now: Moment,
  slot: Slot,
  teacher_id: Text,
  a: Text,
  b: Text,
) {
  require lending.all_loans_stand(db, now)
  require slot >= db.next_slot(now) and db.classes.has(a) and db.classes.has(b) and a != b
  require meaning.expects(db, a, teacher_id, slot) and meaning.expects(db, b, teacher_id, slot)
  claim meaning.is_timetabled(db, b, teacher_id, slot)
}

// The rules aren't kept by refusing everything. Nothing stands in the way of a request for a
// colleague's period that's free to lend, if they have one to spare and the borrower is free then.
pub proof fn a_fair_request_has_no_obstacle(
  db: State,
  now: Moment,
  request: Loan,
  count: Count,
  exam: Date,
  lessons: [Slot],
) {
  (class_id, slot) = (request.class_id, request.slot)
  (lender, borrower) = (request.lender, request.borrower)

  require lending.all_loans_stand(db, now) and request.status == :asked
  require db.exam == exam and slot >= db.next_slot(now) and slot.date < exam
  require meaning.teaches(db, lender, class_id) and meaning.teaches(db, borrower, class_id)
  require meaning.owner(db, class_id, slot) == lender.subject_id
  require not meaning.is_lost(db, class_id, slot) and not meaning.is_lent(db, class_id, slot)
  require every other: Text {
    other == class_id or not meaning.expects(db, other, borrower.teacher_id, slot)
  }

  require db.counts.row(lender.subject_id) == count and count.start <= slot
  require meaning.are_lessons(lessons, db, lender.subject_id, count.start, first_slot(exam))
  require lessons.size > meaning.needed_from_start(db, lender.subject_id, count)

  claim lending.obstacle(db, request, now) is none

  outlook_is_right(db, now, lender.subject_id, count, exam, lessons)
  prove lessons.has(slot)
  prove lessons.count(it => it < db.next_slot(now)) < lessons.size
}

// A period that has begun stays begun as time passes. `State.rules` says the same of each change.
pub proof fn time_reopens_no_period(db: State, earlier: Now, later: Now) {
  require earlier <= later and today(later).year < 9999
  claim db.next_slot(earlier) <= db.next_slot(later)
}
