// Teachers keep their counts, and everyone sees which subjects are behind.
import calls { Edit }
import time { Date }
import server/backend { Now, Tx, User }
import ../share/outlook { Outlook, PeriodCount }
import ../share/school_time { exams_have_begun, today }
import ../share/wording { no_counts_in_exams }
import ./access
import ./classes
import ./projection
import ./rows { Count }
import ./state { State }
import ./subjects { SubjectLabel }

pub data Progress { subject: SubjectLabel, outlook: Outlook?, counted_on: Date? }

pub fn progress_of(db: State, subject: SubjectLabel, now: Moment) -> Progress {
  Progress {
    subject,
    outlook: projection.outlook(db, subject.id, now),
    counted_on: db.counts.get(subject.id)?.counted_on,
  }
}

fn all_subjects(db: State) -> List<SubjectLabel> {
  classes.in_order(db).flat_map(class => subjects.in_class(db, class.id))
}

export query of_school(_: User, db: State, now: Now) -> List<Progress> {
  all_subjects(db).map(subject => progress_of(db, subject, now))
}

export query mine(user: User, db: State, now: Now) -> List<Progress> {
  taught = all_subjects(db).filter(subject => subject.teacher_id == user.id)
  taught.map(subject => progress_of(db, subject, now))
}

export mutation set_count(
  user: User,
  edit db: State,
  edit tx: Tx,
  subject_id: Text,
  needed: Edit<PeriodCount?>,
) -> PeriodCount? {
  _ = access.own_subject(db, user, subject_id)
  if db.exam is none {
    fail calls.invalid("The principal has to set the exam date first.")
  }

  if exams_have_begun(db.exam, today(tx.now)) { fail calls.invalid(no_counts_in_exams) }
  periods = needed.over(projection.outlook(db, subject_id, tx.now)?.needed)
    else fail calls.invalid("Enter how many periods you still need.")
  save_count(edit db, subject_id, periods, tx.now)
  periods
}

pub fn save_count(edit db: State, subject_id: Str, periods: PeriodCount, now: Moment) {
  db.counts.put(subject_id, Count { periods, start: db.next_slot(now), counted_on: today(now) })
}
