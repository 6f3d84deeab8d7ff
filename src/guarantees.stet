// What the rules in state.stet come to for a teacher. Nothing here runs. Each is proved of any
// saved rows that those rules let through.
import ../share/school_time { Slot }
import ./lending
import ./meaning
import ./projection
import ./schedule
import ./state { State }
import ./timetable

// Whoever has lent a period that's still to come finishes before the exam.
pub proof fn no_lender_is_late(db: State, now: Moment, loan_id: Text) {
  require lending.all_loans_stand(db, now)
  claim if db.loans.row(loan_id) is some(loan)
      and loan.status == :accepted
      and loan.slot >= db.next_slot(now) {
    projection.outlook(db, loan.lender.subject_id, now) is some(outlook)
      and db.exam is some(exam)
      and (outlook.finish is :done or (outlook.finish is :on(date) and date < exam))
  }
}

// In no period that's still to come do two classes have the same teacher.
pub proof fn no_teacher_has_two_classes(db: State, now: Moment, slot: Slot, a: Text, b: Text) {
  require lending.all_loans_stand(db, now) and timetable.first_clash(db) is none
  require slot >= db.next_slot(now) and db.classes.has(a) and db.classes.has(b) and a != b
  claim if schedule.teacher_of(db, a, slot) is some(teacher_id) {
    schedule.teacher_of(db, b, slot) != teacher_id
  }
}

// The same, going by the saved rows alone.
pub proof fn no_teacher_is_expected_twice(
  db: State,
  now: Moment,
  slot: Slot,
  teacher_id: Text,
  a: Text,
  b: Text,
) {
  require lending.all_loans_stand(db, now) and timetable.first_clash(db) is none
  require slot >= db.next_slot(now) and db.classes.has(a) and db.classes.has(b) and a != b
  claim not (meaning.expects(db, a, teacher_id, slot) and meaning.expects(db, b, teacher_id, slot))

  no_teacher_has_two_classes(db, now, slot, a, b)
  teacher_is_found(db, now, slot, teacher_id, a)
  teacher_is_found(db, now, slot, teacher_id, b)
}

// The teacher whom the app finds for a period is the one whom the class expects.
pub proof fn teacher_is_found(
  db: State,
  now: Moment,
  slot: Slot,
  teacher_id: Text,
  class_id: Text,
) {
  require lending.all_loans_stand(db, now) and slot >= db.next_slot(now)
  claim (schedule.teacher_of(db, class_id, slot) == teacher_id)
    == meaning.expects(db, class_id, teacher_id, slot)
}
