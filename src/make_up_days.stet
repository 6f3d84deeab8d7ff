// The Saturdays that follow another weekday's timetable, which everyone can see and the principal
// enters. Neither adding nor removing one alters a day that has come, so no count needs recording.
import calls { Seen }
import time { Date }
import server/backend { Staff, Tx, User }
import ../share/school_time { days_after, today }
import ../share/scope { Scope }
import ../share/wording { date_text, weekday_name }
import ./clashes
import ./classes { Class }
import ./rows { FollowedDay, MakeUpDay }
import ./state { State }

pub data Entry { key date: Date, follows: Int, class_names: Scope }

// Gives the earliest first.
export query list(_: User, db: State) -> List<Entry> {
  all_classes = classes.in_order(db)
  db.make_up_days.all().map(row => entry_of(row.key(), row.value(), all_classes))
}

fn entry_of(date: Date, day: MakeUpDay, all_classes: [Class]) -> Entry {
  Entry { date, follows: day.follows, class_names: classes.names_in(day.class_ids, all_classes) }
}

// What the principal asks for. Weekdays count from Monday.
pub data Details { date: Date, follows: Int, class_ids: Scope = scope.whole_school }

export mutation add(_: Staff, edit db: State, edit tx: Tx, details: Details) {
  add_day(edit db, details, tx.now)
}

export mutation remove(_: Staff, edit db: State, edit tx: Tx, seen: Seen<Entry>) {
  date = seen.value.date
  day = db.make_up_days.get(date) else return
  seen.check_unchanged(entry_of(date, day, classes.in_order(db)))
  remove_day(edit db, date, tx.now)
}

pub fn add_day(edit db: State, details: Details, now: Moment) {
  Details { date, class_ids, .. } = details
  if date.weekday() != 6 {
    fail calls.invalid("Choose a Saturday. That date is a {weekday_name(date.weekday())}.")
  }

  if not today(now) < date <= days_after(today(now), 366) {
    fail calls.invalid("Choose a Saturday after today, and within a year.")
  }

  follows = FollowedDay.of(details.follows)
    else fail calls.invalid("A make-up day has to follow a weekday from Monday to Friday.")
  if db.make_up_days.has(date) {
    fail calls.invalid("{date_text(date)} is already a make-up day. To change it, remove it first.")
  }

  classes.refuse_removed(db, class_ids)
  before = copy db
  db.make_up_days.insert(date, MakeUpDay { follows, class_ids })
  clashes.refuse_after_adding_make_up_day(before, db, date, now)
}

pub fn remove_day(edit db: State, date: Date, now: Moment) {
  if date <= today(now) {
    fail calls.invalid("A make-up day can't be removed once its date has come.")
  }

  db.make_up_days.remove(date)
}
