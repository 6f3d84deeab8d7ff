// What's taught on a particular day, once lost days are taken out of the weekly timetable.
import time { Date }
import ../share/school_time { Slot, max_periods }
import ./state { State }

// The occasion for which a class loses this period, if it does.
pub fn lost_to(db: State, class_id: Str, slot: Slot) -> Text? {
  on_day = db.lost_days.all_with_key(it => it.date, slot.date).values()
  on_day.first_where(lost => lost.covers(class_id, slot))?.occasion
}

// The subject that the weekly timetable gives this period to.
pub fn owner_of(db: State, class_id: Str, slot: Slot) -> Text? {
  db.timetable.get((slot.date.weekday(), slot.period, class_id))
}

// The periods in which a subject is taught, in order, beginning at `start` and ending before `end`.
pub fn periods_of(db: State, subject_id: Str, start: Slot, end: Slot) -> List<Slot> {
  subject = db.subjects.get(subject_id) else return []
  slots_of_days(start.date, end.date).filter(slot => {
    start <= slot < end
      and owner_of(db, subject.class_id, slot) == subject_id
      and lost_to(db, subject.class_id, slot) is none
  })
}

pub fn slots_of_days(first: Date, last: Date) -> List<Slot> {
  var slots = List<Slot>()
  for date in first.through(last) {
    for period in 1..=max_periods { slots.push(Slot { date, period }) }
  }

  slots
}
