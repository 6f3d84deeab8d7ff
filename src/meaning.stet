// What the saved rows say about a period, in the spec's words. Nothing here runs, or uses the
// app's own lookups and indexes, so claims can judge those by it.
import time { Date }
import ../share/school_time { Slot }
import ./rows { Count, Loan, Party }
import ./state { State }

pub spec fn teaches(db: State, party: Party, class_id: Str) -> Bool {
  db.subjects.row(party.subject_id) is some(subject)
    and subject.teacher_id == party.teacher_id
    and subject.class_id == class_id
}

// A class follows the date's own weekday, unless that's a Saturday on which it has a make-up day.
pub spec fn weekday(db: State, class_id: Str, date: Date) -> Int {
  (6, some(day)) = (date.weekday(), db.make_up_days.row(date)) else return date.weekday()
  if day.class_ids.is_empty() or day.class_ids.has(class_id) { day.follows } else { 6 }
}

// The subject that has this period in the weekly timetable, on the weekday that the class follows.
pub spec fn owner(db: State, class_id: Str, slot: Slot) -> Text? {
  db.timetable.row((weekday(db, class_id, slot.date), slot.period, class_id))
}

pub spec fn is_lost(db: State, class_id: Str, slot: Slot) -> Bool {
  any id: Text {
    db.lost_days.row(id) is some(lost)
      and lost.first_day <= slot.date <= lost.last_day
      and lost.first_period <= slot.period <= lost.last_period
      and (lost.class_ids.is_empty() or lost.class_ids.has(class_id))
  }
}

pub spec fn lends(loan: Loan, class_id: Str, slot: Slot) -> Bool {
  loan.status == :accepted and loan.class_id == class_id and loan.slot == slot
}

pub spec fn is_lent(db: State, class_id: Str, slot: Slot) -> Bool {
  any id: Text {
    db.loans.row(id) is some(loan) and lends(loan, class_id, slot)
  }
}

// A class expects a teacher in a period that isn't lost, if they've borrowed it, or if it's their
// own and they haven't lent it.
pub spec fn expects(db: State, class_id: Str, teacher_id: Str, slot: Slot) -> Bool {
  has_borrowed = any id: Text {
    db.loans.row(id) is some(loan)
      and lends(loan, class_id, slot)
      and loan.borrower.teacher_id == teacher_id
  }

  is_theirs = owner(db, class_id, slot) is some(subject_id)
    and db.subjects.row(subject_id)?.teacher_id == teacher_id

  not is_lost(db, class_id, slot)
    and (has_borrowed or (is_theirs and not is_lent(db, class_id, slot)))
}

// Whether a loan's borrower is expected both by its class and by this other one.
pub spec fn borrower_also_has(db: State, loan: Loan, other_id: Str) -> Bool {
  loan.status == :accepted
    and not is_lost(db, loan.class_id, loan.slot)
    and db.classes.has(other_id)
    and other_id != loan.class_id
    and expects(db, other_id, loan.borrower.teacher_id, loan.slot)
}

// Whether a class would expect this teacher if nothing were lent.
pub spec fn is_timetabled(db: State, class_id: Str, teacher_id: Str, slot: Slot) -> Bool {
  db.classes.has(class_id)
    and not is_lost(db, class_id, slot)
    and owner(db, class_id, slot) is some(subject_id)
    and db.subjects.row(subject_id)?.teacher_id == teacher_id
}

pub spec fn has_no_clash(db: State, slot: Slot) -> Bool {
  every teacher_id: Text, a: Text, b: Text {
    a == b
      or not (is_timetabled(db, a, teacher_id, slot) and is_timetabled(db, b, teacher_id, slot))
  }
}

// From `start` on, no teacher would have two classes at once if nothing were lent.
pub spec fn has_no_clash_from(db: State, start: Slot) -> Bool {
  every slot: Slot { slot < start or has_no_clash(db, slot) }
}

pub spec fn is_lent_to(db: State, subject_id: Str, class_id: Str, slot: Slot) -> Bool {
  any id: Text {
    db.loans.row(id) is some(loan)
      and lends(loan, class_id, slot)
      and loan.borrower.subject_id == subject_id
  }
}

// A subject is taught in a period of its class's week that isn't lost, if it has borrowed it, or
// if it's its own and isn't lent.
pub spec fn is_taught(db: State, subject_id: Str, slot: Slot) -> Bool {
  class_id = db.subjects.row(subject_id)?.class_id else return false
  owner_id = owner(db, class_id, slot) else return false
  is_kept = owner_id == subject_id and not is_lent(db, class_id, slot)
  (is_kept or is_lent_to(db, subject_id, class_id, slot)) and not is_lost(db, class_id, slot)
}

// What a subject's teacher said that it needed, less each recorded lesson that wasn't lost after
// all.
pub spec fn needed_from_start(db: State, subject_id: Str, count: Count) -> Int {
  class_id = db.subjects.row(subject_id)?.class_id else return count.periods
  count.periods - count.taught.count(slot => not is_lost(db, class_id, slot))
}

// Whether `slots` is all the periods in which a subject is taught, from `start` and before `end`,
// in order and with none twice.
pub spec fn are_lessons(slots: [Slot], db: State, subject_id: Str, start: Slot, end: Slot) -> Bool {
  slots.strictly_sorted((a, b) => a < b) and every slot: Slot {
    slots.has(slot) == (start <= slot < end and is_taught(db, subject_id, slot))
  }
}
