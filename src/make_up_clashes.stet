// On a make-up day for some classes, two days' timetables run side by side. So a teacher can have
// two classes at once then, though the weekly timetable never gives them two.
import calls
import ../share/school_time { Slot, max_periods }
import ../share/wording { date_text }
import ./access
import ./account
import ./schedule
import ./state { State }

pub data Clash { teacher_id: Text, slot: Slot, class_ids: (Text, Text) }

// Finds a clash on a make-up day, at `from` or later, that's in `after` but wasn't in `before`.
// One that was there already, as it can be if the clock is set back, mustn't stop every change.
pub fn first_new(before: State, after: State, from: Slot, now: Moment) -> Clash? {
  next = after.next_slot(now)
  for date in after.make_up_days.all().keys() {
    for period in 1..=max_periods {
      slot = Slot { date, period }
      if slot < from { continue }
      for clash in clashes_at(after, slot, next) {
        if not clashes_at(before, slot, next).has(clash) { return clash }
      }
    }
  }

  none
}

fn clashes_at(db: State, slot: Slot, next: Slot) -> List<Clash> {
  var class_of = Map<Text, Text>(), clashes = List<Clash>()
  for class_id in db.classes.all().keys() {
    teacher_id = teacher_needed(db, class_id, slot, next) else continue
    if class_of.get(teacher_id) is some(other_id) {
      clashes.push(Clash { teacher_id, slot, class_ids: (other_id, class_id) })
    }

    class_of[teacher_id] = class_id
  }

  clashes
}

// Until its period begins, a loan can be cancelled, so it doesn't free its lender.
fn teacher_needed(db: State, class_id: Str, slot: Slot, next: Slot) -> Text? {
  if slot < next { return schedule.teacher_of(db, class_id, slot) }
  subject = try db.subjects.get(try schedule.owner_of(db, class_id, slot))
  if schedule.lost_to(db, class_id, slot) is none { subject.teacher_id } else { none }
}

// Call this after an edit that could make a clash at `from` or later. Failing undoes the edit.
pub fn refuse_new(before: State, after: State, from: Slot, now: Moment) {
  Clash { teacher_id, slot, class_ids } = first_new(before, after, from, now) else return
  teacher = account.name_of(after, teacher_id)
  both = "{access.class_name(after, class_ids.0)} and {access.class_name(after, class_ids.1)}"
  at = "period {slot.period} of the make-up day on {date_text(slot.date)}"
  advice = if slot < after.next_slot(now) {
    "First add the days that really were lost."
  } else {
    "One of them has to lose that period, or both follow the same timetable."
  }

  fail calls.invalid("That would give {teacher} both {both} in {at}. {advice}")
}
