// What's taught on a particular day, once make-up days, lost days and loans are laid over the
// weekly timetable.
import time { Date }
import ../share/school_time { Period, Slot, max_periods }
import ../share/scope
import ./meaning
import ./rows { Loan }
import ./state { State }

// The occasion for which a class loses this period, if it does.
pub fn lost_to(db: State, class_id: Str, slot: Slot) -> Text? {
  claim (result is not none) == meaning.is_lost(db, class_id, slot)

  on_day = db.lost_days.all_with_key(it => it.date, slot.date).values()
  on_day.first_where(lost => lost.covers(class_id, slot))?.occasion
}

// The weekday whose periods a class has on this date.
pub fn weekday_for(db: State, class_id: Str, date: Date) -> Int {
  claim result == meaning.weekday(db, class_id, date) and 1 <= result <= 7

  // Every projection asks this of every day, so it avoids a lookup, and the copy that `get` makes.
  if date.weekday() != 6 { return date.weekday() }
  found = db.make_up_days.read(date, day => (scope.covers(day.class_ids, class_id), day.follows))
  if found is some((true, followed)) { followed } else { 6 }
}

// The subject that the weekly timetable gives this period to.
pub fn owner_of(db: State, class_id: Str, slot: Slot) -> Text? {
  claim result == meaning.owner(db, class_id, slot)

  db.timetable.get((weekday_for(db, class_id, slot.date), slot.period, class_id))
}

// The accepted loan of this period, if there is one.
pub fn loan_of(db: State, class_id: Str, slot: Slot) -> Loan? {
  claim if result is some(loan) {
    loan.status == :accepted
      and loan.slot == slot
      and loan.class_id == class_id
      and any id: Text { db.loans.row(id) == loan }
  }

  claim every id: Text {
    if db.loans.row(id) is some(loan)
        and loan.status == :accepted
        and loan.slot == slot
        and loan.class_id == class_id {
      result == loan
    }
  }

  (try db.loans.find(it => it.lent, (slot, class_id))).1
}

// The subject that has this period once loans are counted, whether or not it's lost.
pub fn holder_of(db: State, class_id: Str, slot: Slot) -> Text? {
  owner = try owner_of(db, class_id, slot)
  loan_of(db, class_id, slot)?.borrower.subject_id else owner
}

// Who has to be with a class in this period. Whoever borrowed it had it, even if their subject or
// the weekly period has changed since. The rest go by the present timetable and its teachers.
pub fn teacher_of(db: State, class_id: Str, slot: Slot) -> Text? {
  claim every id: Text { (result == id) == meaning.expects(db, class_id, id, slot) }

  teacher_id = loan_of(db, class_id, slot)?.borrower.teacher_id
    else (try db.subjects.get(try owner_of(db, class_id, slot))).teacher_id
  if lost_to(db, class_id, slot) is none { teacher_id } else { none }
}

// The classes other than `class_id` that a teacher has in this period.
pub fn other_classes(db: State, teacher_id: Str, class_id: Str, slot: Slot) -> List<Text> {
  db.classes.all().keys().filter(id => id != class_id and teacher_of(db, id, slot) == teacher_id)
}

// Every change asks this of every loan, so it stops at the first.
pub fn has_other_class(db: State, teacher_id: Str, class_id: Str, slot: Slot) -> Bool {
  claim result == any id: Text {
    db.classes.has(id) and id != class_id and teacher_of(db, id, slot) == teacher_id
  }

  db.classes.all().keys().any(id => id != class_id and teacher_of(db, id, slot) == teacher_id)
}

// The periods in which a subject is taught, in order, beginning at `start` and ending before `end`.
pub fn periods_of(db: State, subject_id: Str, start: Slot, end: Slot) -> List<Slot> {
  claim meaning.are_lessons(result, db, subject_id, start, end)

  // A period that has been lent never counts for anyone but its borrower.
  claim every id: Text {
    if db.loans.row(id) is some(loan)
        and loan.status == :accepted
        and db.subjects.row(subject_id)?.class_id == loan.class_id
        and result.has(loan.slot) {
      loan.borrower.subject_id == subject_id
    }
  }

  class_id = db.subjects.get(subject_id)?.class_id else return []
  tried = candidates(db, subject_id, class_id, start, end)
  var slots = List<Slot>()
  for done, slot in tried {
    invariant every it: Slot {
      slots.has(it)
        == (tried[..done].has(it) and start <= it < end and meaning.is_taught(db, subject_id, it))
    }

    invariant every i in 1..slots.size { slots[i - 1] < slots[i] }
    invariant if slots.size > 0 { done > 0 and slots[slots.size - 1] <= tried[done - 1] }

    if start <= slot < end and is_taught(db, subject_id, class_id, slot) { slots.push(slot) }
  }

  slots
}

fn is_taught(db: State, subject_id: Str, class_id: Str, slot: Slot) -> Bool {
  proved require db.subjects.row(subject_id)?.class_id == class_id
  claim result == meaning.is_taught(db, subject_id, slot)

  holder_of(db, class_id, slot) == subject_id and lost_to(db, class_id, slot) is none
}

// A subject's own periods and those that it has borrowed, in order. Every change projects every
// lender's finishing date, and trying just these is several times quicker than trying them all.
fn candidates(db: State, subject_id: Str, class_id: Str, start: Slot, end: Slot) -> List<Slot> {
  claim every i in 1..result.size { result[i - 1] < result[i] }
  claim every slot: Slot {
    if start <= slot < end
        and (meaning.owner(db, class_id, slot) == subject_id
          or meaning.is_lent_to(db, subject_id, class_id, slot)) {
      result.has(slot)
    }
  }

  own = own_periods(db, subject_id, class_id, start.date, end.date)
  (own + borrowed_periods(db, subject_id, class_id)).sorted()
}

fn own_periods(db: State, subject_id: Str, class_id: Str, first: Date, last: Date) -> List<Slot> {
  claim result.all_distinct(slot => slot)
  claim every slot: Slot {
    result.has(slot)
      == (first <= slot.date <= last and meaning.owner(db, class_id, slot) == subject_id)
  }

  by_weekday = List.filled_by(7, index => weekly_periods(db, subject_id, class_id, index + 1))
  var slots = List<Slot>()
  dates = first.through(last)
  for done, date in dates {
    invariant slots.all_distinct(slot => slot)
    invariant every slot: Slot {
      slots.has(slot)
        == (dates[..done].has(slot.date) and meaning.owner(db, class_id, slot) == subject_id)
    }

    spec earlier = slots
    periods = by_weekday[weekday_for(db, class_id, date) - 1]
    prove not dates[..done].has(date)
    prove periods.all_distinct(period => period)
    prove every period: Period {
      periods.has(period) == (meaning.owner(db, class_id, Slot { date, period }) == subject_id)
    }

    for at, period in periods {
      invariant slots.all_distinct(slot => slot)
      invariant every slot: Slot {
        slots.has(slot)
          == (earlier.has(slot) or (slot.date == date and periods[..at].has(slot.period)))
      }

      slots.push(Slot { date, period })
    }
  }

  slots
}

fn weekly_periods(db: State, subject_id: Str, class_id: Str, weekday: Int) -> List<Period> {
  claim result.all_distinct(period => period)
  claim every period: Period {
    result.has(period) == (db.timetable.row((weekday, period, class_id)) == subject_id)
  }

  var periods = List<Period>()
  for period in 1..=max_periods {
    if db.timetable.get((weekday, period, class_id)) == subject_id { periods.push(period) }
  }

  periods
}

// It leaves out any that the timetable has since given to this subject.
fn borrowed_periods(db: State, subject_id: Str, class_id: Str) -> List<Slot> {
  claim result.all_distinct(slot => slot)
  claim every slot in result { meaning.owner(db, class_id, slot) != subject_id }
  claim every slot: Slot {
    if meaning.is_lent_to(db, subject_id, class_id, slot) {
      result.has(slot) or meaning.owner(db, class_id, slot) == subject_id
    }
  }

  loans = db.loans.all_with_key(it => it.borrowed, subject_id).values()
  var slots = List<Slot>()
  for done, loan in loans {
    invariant every earlier in loans[..done] {
      slots.has(earlier.slot) or meaning.owner(db, class_id, earlier.slot) == subject_id
    }

    if owner_of(db, class_id, loan.slot) != subject_id and not slots.has(loan.slot) {
      slots.push(loan.slot)
    }
  }

  slots
}
