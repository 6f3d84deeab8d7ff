// The Saturdays that follow another weekday's timetable, which everyone can see and the principal
// enters. Neither adding nor removing one alters a day that has come, so no count needs recording.
import calls { Seen }
import time { Date }
import server/backend { Staff, Tx, User }
import ../share/school_time { days_after, today }
import ../share/wording { date_text, weekday_name }
import ./access
import ./clashes
import ./classes { Class }
import ./meaning
import ./rows { FollowedDay, MakeUpDay }
import ./state { State }

// One that's for the whole school has no class names.
pub data Entry { key date: Date, follows: Int, class_names: List<Text> }

// Gives the earliest first.
export query list(_: User, db: State) -> List<Entry> {
  all_classes = classes.in_order(db)
  db.make_up_days.all().map(row => entry_of(row.key(), row.value(), all_classes))
}

fn entry_of(date: Date, day: MakeUpDay, all_classes: [Class]) -> Entry {
  named = all_classes.filter(class => day.class_ids.has(class.id))
  Entry { date, follows: day.follows, class_names: named.map(class => Text(class.name)) }
}

// What the principal asks for. Weekdays count from Monday, and no classes means the whole school.
pub data Details { date: Date, follows: Int, class_ids: List<Text> = [] }

export mutation add(_: Staff, edit db: State, edit tx: Tx, details: Details) {
  add_day(edit db, details, tx.now)
}

export mutation remove(_: Staff, edit db: State, edit tx: Tx, seen: Seen<Entry>) {
  date = seen.value.date
  day = db.make_up_days.get(date) else return
  seen.check_unchanged(entry_of(date, day, classes.in_order(db)))
  remove_day(edit db, date, tx.now)
}

pub fn add_day(edit db: State, details: Details, now: Moment) {
  Details { date, class_ids, .. } = details
  if date.weekday() != 6 {
    fail calls.invalid("Choose a Saturday. That date is a {weekday_name(date.weekday())}.")
  }

  if not today(now) < date <= days_after(today(now), 366) {
    fail calls.invalid("Choose a Saturday after today, and within a year.")
  }

  follows = FollowedDay.of(details.follows)
    else fail calls.invalid("A make-up day has to follow a weekday from Monday to Friday.")
  if db.make_up_days.has(date) {
    fail calls.invalid("{date_text(date)} is already a make-up day. To change it, remove it first.")
  }

  for class_id in class_ids { _ = access.class_name(db, class_id) }
  before = copy db
  db.make_up_days.insert(date, MakeUpDay { follows, class_ids })
  clashes.refuse_after_adding_make_up_day(before, db, date, now)
}

pub fn remove_day(edit db: State, date: Date, now: Moment) {
  if date <= today(now) {
    fail calls.invalid("A make-up day can't be removed once its date has come.")
  }

  db.make_up_days.remove(date)
}

// Without this, a day that only this class had would be taken for the whole school's.
pub fn forget_class(edit db: State, class_id: Str) {
  claim only_forgets(old db, db, class_id)

  for (date, day) in db.make_up_days.all().to_list() {
    invariant only_forgets(old db, db, class_id)

    if not day.class_ids.has(class_id) { continue }
    class_ids = day.class_ids.filter(other => other != class_id)
    if class_ids.is_empty() {
      db.make_up_days.remove(date)
    } else {
      db.make_up_days.put(date, MakeUpDay { ..day, class_ids })
    }
  }
}

// Only the days that named this class differ, and every other class follows what it did.
spec fn only_forgets(before: State, after: State, class_id: Str) -> Bool {
  identical(after, State { ..before, make_up_days: after.make_up_days })
    and every date: Date {
      after.make_up_days.row(date) == before.make_up_days.row(date)
        or (before.make_up_days.row(date) is some(day) and day.class_ids.has(class_id))
    }
    and every date: Date, id: Text {
      id == class_id or meaning.weekday(after, id, date) == meaning.weekday(before, id, date)
    }
}
