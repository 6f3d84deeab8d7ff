// Works out when each subject will finish its syllabus.
import ../share/outlook { Finish, Outlook, PeriodCount }
import ../share/school_time { Slot, days_after, first_slot }
import ./meaning
import ./rows { Count }
import ./schedule { periods_of }
import ./state { State }

// Returns none until the subject has a count.
pub fn outlook(db: State, subject_id: Str, now: Moment) -> Outlook? {
  claim if result is some(known) and known.spare() >= 0 {
    known.finish is :done or (known.finish is :on(date) and db.exam is some(exam) and date < exam)
  }

  // The count starts at the next period, or later if the clock has been set back since it was
  // given.
  count = try count_at(db, subject_id, now)
  (needed, next) = (still_needed(db, subject_id, count), count.start)
  exam = first_slot(try db.exam)
  coming = periods_of(db, subject_id, next, exam)
  finish: Finish = if needed == 0 {
    :done
  } else if needed <= coming.size {
    :on(coming[needed - 1].date)
  } else {
    late_finish(db, subject_id, max(next, exam), needed - coming.size)
  }

  Outlook { needed, available: coming.size, finish }
}

// When a subject that's short of periods would finish, if the timetable ran on from `start`.
fn late_finish(db: State, subject_id: Str, start: Slot, short_by: Int) -> Finish {
  later = periods_of(db, subject_id, start, first_slot(days_after(start.date, 365)))
  if later.get(short_by - 1) is some(last) { :on(last.date) } else { :not_in_sight }
}

// A lesson that was taught doesn't count if a closure has since been entered for it.
fn still_needed(db: State, subject_id: Str, count: Count) -> PeriodCount {
  claim result == max(0, meaning.needed_from_start(db, subject_id, count))

  class_id = db.subjects.get(subject_id)?.class_id else return count.periods
  held = count.taught.count(slot => schedule.lost_to(db, class_id, slot) is none)
  max(0, count.periods - held)
}

// A subject's count, with all the lessons that it has had by now. It has none once the exams begin.
pub fn count_at(db: State, subject_id: Str, now: Moment) -> Count? {
  claim (result is none) == (db.counts.row(subject_id) is none or db.exam is none)

  // The number that its teacher gave is kept, and so is each lesson that's been taken off it.
  claim if result is some(later) {
    db.counts.row(subject_id) is some(saved)
      and db.exam is some(exam)
      and later.periods == saved.periods
      and every slot: Slot {
        later.taught.has(slot)
          == (saved.taught.has(slot)
            or (saved.start <= slot < later.start
              and slot.date < exam
              and meaning.is_taught(db, subject_id, slot)))
      }
  }

  count = try db.counts.get(subject_id)
  next = max(count.start, db.next_slot(now))
  held = periods_of(db, subject_id, count.start, min(next, first_slot(try db.exam)))
  Count { ..count, start: next, taught: count.taught + held }
}

// Only the present timetable and exam date are saved. So before either changes, call this to
// record the lessons that a class has had under the old ones.
pub fn bring_counts_up_to_date(edit db: State, subject_ids: [Text], now: Moment) {
  claim identical(db, State { ..old db, counts: db.counts })
  claim every id: Text {
    db.counts.row(id) == (old db).counts.row(id) or db.counts.row(id) == count_at(old db, id, now)
  }

  claim every id in subject_ids {
    if db.exam is not none and db.counts.row(id) is some(count) { count.start >= db.next_slot(now) }
  }

  before = copy db
  for id in subject_ids {
    if count_at(before, id, now) is some(count) { db.counts.put(id, count) }
  }
}
