// On a make-up day for some classes, two days' timetables run side by side. So a teacher can have
// two classes at once then, though the weekly timetable never gives them two.
import calls
import ../share/school_time { Slot, max_periods }
import ../share/wording { date_text }
import ./access
import ./account
import ./meaning
import ./schedule
import ./state { State }

pub data Clash { teacher_id: Text, slot: Slot, class_ids: (Text, Text) }

// Finds a clash on a make-up day, at `from` or later, that's in `after` but wasn't in `before`.
// One that was there already, as it can be if the clock is set back, mustn't stop every change.
pub fn first_new(before: State, after: State, from: Slot, now: Moment) -> Clash? {
  claim if result is none {
    every slot: Slot {
      if after.make_up_days.has(slot.date) and slot >= from and slot >= after.next_slot(now) {
        adds_no_clash(before, after, slot)
      }
    }
  }

  next = after.next_slot(now)
  dates = after.make_up_days.all().keys()
  for done, date in dates {
    invariant every slot: Slot {
      if dates[..done].has(slot.date) and slot >= from and slot >= next {
        adds_no_clash(before, after, slot)
      }
    }

    for period in 1..=max_periods {
      invariant every slot: Slot {
        if slot.date == date and slot.period < period and slot >= from and slot >= next {
          adds_no_clash(before, after, slot)
        }
      }

      at = Slot { date, period }
      if at >= from and new_at(before, after, at, next) is some(clash) { return clash }
    }
  }

  none
}

spec fn adds_no_clash(before: State, after: State, slot: Slot) -> Bool {
  meaning.has_no_clash(after, slot) or not meaning.has_no_clash(before, slot)
}

fn new_at(before: State, after: State, slot: Slot, next: Slot) -> Clash? {
  claim if result is none and slot >= next { adds_no_clash(before, after, slot) }

  found = clashes_at(after, slot, next)
  if found.is_empty() { return none }
  earlier = clashes_at(before, slot, next)
  found.first_where(clash => not earlier.has(clash))
}

fn clashes_at(db: State, slot: Slot, next: Slot) -> List<Clash> {
  claim if slot >= next { result.is_empty() == meaning.has_no_clash(db, slot) }

  var class_of = Map<Text, Text>(), clashes = List<Clash>()
  class_ids = db.classes.all().keys()
  for done, class_id in class_ids {
    invariant slot < next or clashes.is_empty() or not meaning.has_no_clash(db, slot)
    invariant every teacher, id in class_of {
      class_ids[..done].has(id) and (slot < next or meaning.is_timetabled(db, id, teacher, slot))
    }

    invariant every id in class_ids[..done] {
      every teacher: Text {
        if slot >= next and clashes.is_empty() and meaning.is_timetabled(db, id, teacher, slot) {
          class_of.get(teacher) == id
        }
      }
    }

    teacher_id = teacher_needed(db, class_id, slot, next) else continue
    if class_of.get(teacher_id) is some(other_id) {
      clashes.push(Clash { teacher_id, slot, class_ids: (other_id, class_id) })
    }

    class_of[teacher_id] = class_id
  }

  clashes
}

// Until its period begins, a loan can be cancelled, so it doesn't free its lender.
fn teacher_needed(db: State, class_id: Str, slot: Slot, next: Slot) -> Text? {
  claim if slot >= next and db.classes.has(class_id) {
    every id: Text {
      (result == id) == meaning.is_timetabled(db, class_id, id, slot)
    }
  }

  if slot < next { return schedule.teacher_of(db, class_id, slot) }
  subject = try db.subjects.get(try schedule.owner_of(db, class_id, slot))
  if schedule.lost_to(db, class_id, slot) is none { subject.teacher_id } else { none }
}

// Call this after an edit that could make a clash at `from` or later. Failing undoes the edit.
pub fn refuse_new(before: State, after: State, from: Slot, now: Moment) {
  Clash { teacher_id, slot, class_ids } = first_new(before, after, from, now) else return
  teacher = account.name_of(after, teacher_id)
  both = "{access.class_name(after, class_ids.0)} and {access.class_name(after, class_ids.1)}"
  at = "period {slot.period} of the make-up day on {date_text(slot.date)}"
  advice = if slot < after.next_slot(now) {
    "First add the days that really were lost."
  } else {
    "One of them has to lose that period, or both follow the same timetable."
  }

  fail calls.invalid("That would give {teacher} both {both} in {at}. {advice}")
}
