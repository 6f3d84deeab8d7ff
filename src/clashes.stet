// No teacher has two classes in one period. This refuses the principal's changes that would give
// them two: every week, on a make-up day, or in a period that they borrowed and held.
//
// A loan that's still to come never holds such a change up. It gives way, by `lending.conflict`.
// `State.rules` checks all of that on every change, and guarantees.stet proves that it's enough.
import calls
import time { Date }
import ../share/lost_days { LostDays }
import ../share/school_time { Period, Slot, first_slot, max_periods }
import ../share/wording { date_text, slot_text, weekday_name }
import ./access
import ./account
import ./loan_text
import ./meaning
import ./rows { Loan }
import ./schedule
import ./state { State }
import ./timetable { weekly_teacher }

pub data Clash { teacher_id: Text, class_ids: (Text, Text), when: When }
pub type When = weekly(weekday: Int, period: Period) | make_up_day(Slot) | held_loan(Loan)

// ## Refusing a change
// Call one of these after the edit that it names. Failing undoes the edit.

// That's an edit to the weekly periods, or to who teaches a subject.
pub fn refuse_after_timetable_edit(before: State, after: State, now: Moment) {
  refuse(after, in_weekly_timetable(after), now)
  refuse(after, new_on_make_up_day(before, after, after.next_slot(now), now), now)
}

pub fn refuse_after_adding_make_up_day(before: State, after: State, date: Date, now: Moment) {
  refuse(after, new_on_make_up_day(before, after, first_slot(date), now), now)
}

// This is the only edit that's judged in periods that have begun.
pub fn refuse_after_removing_lost_days(before: State, after: State, lost: LostDays, now: Moment) {
  refuse(after, new_with_held_loan(before, after, lost, now), now)
  refuse(after, new_on_make_up_day(before, after, first_slot(lost.first_day), now), now)
}

fn refuse(db: State, found: Clash?, now: Moment) {
  if found is some(clash) { fail calls.invalid(explain(db, clash, now)) }
}

fn explain(db: State, clash: Clash, now: Moment) -> Text {
  teacher = account.name_of(db, clash.teacher_id)
  (first, second) = clash.class_ids
  match clash.when {
    :weekly(weekday, period) => {
      both = "{access.class_name(db, first)} and {access.class_name(db, second)}"
      "That would give {teacher} both {both} on {weekday_name(weekday)} in period {period}."
    }
    :make_up_day(slot) => {
      both = "{access.class_name(db, first)} and {access.class_name(db, second)}"
      at = "period {slot.period} of the make-up day on {date_text(slot.date)}"
      advice = if slot < db.next_slot(now) { advice_for_past } else { advice_for_make_up_day }
      "That would give {teacher} both {both} in {at}. {advice}"
    }
    :held_loan(loan) => {
      had = "{teacher} had {loan_text.class_name(db, loan)} on {slot_text(loan.slot)}"
      advice = "That goes by the present timetable. {advice_for_past}"
      "{had}, so can't have had {access.class_name(db, second)} too. {advice}"
    }
  }
}

const advice_for_past = "First add the days that really were lost."

const advice_for_make_up_day =
  "One of them has to lose that period, or both follow the same timetable."

// ## Every week

pub fn in_weekly_timetable(db: State) -> Clash? {
  claim if result is none { week_has_no_clash(db) }

  var class_of = Map<(Int, Period, Text), Text>()  // by weekday, period and teacher
  keys = db.timetable.all().keys()
  for done, (weekday, period, class_id) in keys {
    invariant every (day, hour, id) in keys[..done] {
      if weekly_teacher(db, day, hour, id) is some(teacher) {
        class_of.get((day, hour, teacher)) == id
      }
    }

    teacher_id = weekly_teacher(db, weekday, period, class_id) else continue
    if class_of.get((weekday, period, teacher_id)) is some(other_id) {
      return Clash { teacher_id, class_ids: (other_id, class_id), when: :weekly(weekday, period) }
    }

    class_of[(weekday, period, teacher_id)] = class_id
  }

  none
}

spec fn week_has_no_clash(db: State) -> Bool {
  every weekday: Int, period: Period, a: Text, b: Text {
    if a != b and weekly_teacher(db, weekday, period, a) is some(teacher_id) {
      weekly_teacher(db, weekday, period, b) != teacher_id
    }
  }
}

// ## On a make-up day
// If one is for only some classes, two days' timetables run side by side. So a teacher can have two
// classes at once then, though the weekly timetable never gives them two.

// Finds a clash on a make-up day, at `from` or later, that's in `after` but wasn't in `before`.
// One that was there already, as it can be if the clock is set back, mustn't stop every change.
pub fn new_on_make_up_day(before: State, after: State, from: Slot, now: Moment) -> Clash? {
  claim if result is none {
    every slot: Slot {
      if after.make_up_days.has(slot.date) and slot >= from and slot >= after.next_slot(now) {
        adds_no_clash(before, after, slot)
      }
    }
  }

  next = after.next_slot(now)
  dates = after.make_up_days.all().keys()
  for done, date in dates {
    invariant every slot: Slot {
      if dates[..done].has(slot.date) and slot >= from and slot >= next {
        adds_no_clash(before, after, slot)
      }
    }

    for period in 1..=max_periods {
      invariant every slot: Slot {
        if slot.date == date and slot.period < period and slot >= from and slot >= next {
          adds_no_clash(before, after, slot)
        }
      }

      at = Slot { date, period }
      if at >= from and new_in_period(before, after, at, next) is some(clash) { return clash }
    }
  }

  none
}

spec fn adds_no_clash(before: State, after: State, slot: Slot) -> Bool {
  meaning.has_no_clash(after, slot) or not meaning.has_no_clash(before, slot)
}

fn new_in_period(before: State, after: State, slot: Slot, next: Slot) -> Clash? {
  claim if result is none and slot >= next { adds_no_clash(before, after, slot) }

  found = all_in_period(after, slot, next)
  if found.is_empty() { return none }
  earlier = all_in_period(before, slot, next)
  found.first_where(clash => not earlier.has(clash))
}

fn all_in_period(db: State, slot: Slot, next: Slot) -> List<Clash> {
  claim if slot >= next { result.is_empty() == meaning.has_no_clash(db, slot) }

  var class_of = Map<Text, Text>(), clashes = List<Clash>()
  class_ids = db.classes.all().keys()
  for done, class_id in class_ids {
    invariant slot < next or clashes.is_empty() or not meaning.has_no_clash(db, slot)
    invariant every teacher, id in class_of {
      class_ids[..done].has(id) and (slot < next or meaning.is_timetabled(db, id, teacher, slot))
    }

    invariant every id in class_ids[..done] {
      every teacher: Text {
        if slot >= next and clashes.is_empty() and meaning.is_timetabled(db, id, teacher, slot) {
          class_of.get(teacher) == id
        }
      }
    }

    teacher_id = teacher_needed(db, class_id, slot, next) else continue
    if class_of.get(teacher_id) is some(other_id) {
      clashes.push(Clash { teacher_id, class_ids: (other_id, class_id), when: :make_up_day(slot) })
    }

    class_of[teacher_id] = class_id
  }

  clashes
}

// Until its period begins, a loan can be cancelled, so it doesn't free its lender.
fn teacher_needed(db: State, class_id: Str, slot: Slot, next: Slot) -> Text? {
  claim if slot >= next and db.classes.has(class_id) {
    every id: Text {
      (result == id) == meaning.is_timetabled(db, class_id, id, slot)
    }
  }

  if slot < next { return schedule.teacher_of(db, class_id, slot) }
  subject = try db.subjects.get(try schedule.owner_of(db, class_id, slot))
  if schedule.lost_to(db, class_id, slot) is none { subject.teacher_id } else { none }
}

// ## In a period that was borrowed and held

// A loan whose period has begun can't be cancelled. This finds one on the days of `lost` whose
// borrower has another class then in `after`, but not in `before`.
pub fn new_with_held_loan(before: State, after: State, lost: LostDays, now: Moment) -> Clash? {
  claim if result is some(clash) {
    clash.when is :held_loan(loan)
      and meaning.borrower_also_has(after, loan, clash.class_ids.1)
      and not meaning.borrower_also_has(before, loan, clash.class_ids.1)
  }

  claim if result is none {
    every id: Text {
      if after.loans.row(id) is some(loan) and loan.slot < after.next_slot(now) {
        adds_no_class(before, after, lost, loan)
      }
    }
  }

  begun = open_between(after, first_slot(lost.first_day), after.next_slot(now))
  for done, loan in begun {
    invariant every it in begun[..done] { adds_no_class(before, after, lost, it) }

    // A class's own lost days go with it, which mustn't stop it from being removed.
    is_class_going = before.classes.has(loan.class_id) and not after.classes.has(loan.class_id)
    if not lost.has_day(loan.slot.date) or is_class_going { continue }
    (had, has) = (classes_during(before, loan), classes_during(after, loan))
    other_id = has.first_where(id => not had.has(id)) else continue
    return Clash {
      teacher_id: loan.borrower.teacher_id,
      class_ids: (loan.class_id, other_id),
      when: :held_loan(loan),
    }
  }

  none
}

// The requests and the accepted loans for these periods, even if they have begun.
fn open_between(db: State, from: Slot, end: Slot) -> List<Loan> {
  claim every id: Text {
    if db.loans.row(id) is some(loan) and loan.status == :accepted and from <= loan.slot < end {
      result.has(loan)
    }
  }

  db.loans.all_by(it => it.open).from(from.rank()).before(end.rank()).values()
}

spec fn adds_no_class(before: State, after: State, lost: LostDays, loan: Loan) -> Bool {
  every other_id: Text {
    if lost.first_day <= loan.slot.date <= lost.last_day
        and (after.classes.has(loan.class_id) or not before.classes.has(loan.class_id))
        and meaning.borrower_also_has(after, loan, other_id) {
      meaning.borrower_also_has(before, loan, other_id)
    }
  }
}

// The borrower's other classes in a loan's period, if it was lent and isn't lost.
fn classes_during(db: State, loan: Loan) -> List<Text> {
  claim every id: Text { result.has(id) == meaning.borrower_also_has(db, loan, id) }

  Loan { class_id, slot, borrower, status, .. } = loan
  if status != :accepted or schedule.lost_to(db, class_id, slot) is not none { return [] }
  schedule.other_classes(db, borrower.teacher_id, class_id, slot)
}
