// Each class's subjects, and who teaches them. The principal sets these up.
import calls { Edit, Seen }
import unicode
import server/backend { Staff, Tx }
import ../share/names { ClassName, SubjectName }
import ../share/school_time { Period }
import ./access
import ./account
import ./clashes
import ./projection
import ./rows { Subject }
import ./state { State }

// A subject, with all that's needed to name it on a screen.
pub data SubjectLabel {
  key id: Text,
  name: SubjectName,
  class_id: Text,
  class_name: ClassName,
  teacher_id: Text,
  teacher: Text,
  color: Int,
}

pub fn label(db: State, id: Str) -> SubjectLabel {
  subject = access.subject(db, id)
  SubjectLabel {
    id,
    name: subject.name,
    class_id: subject.class_id,
    class_name: access.class_name(db, subject.class_id),
    teacher_id: subject.teacher_id,
    teacher: account.name_of(db, subject.teacher_id),
    color: subject.color,
  }
}

pub fn ids_in_class(db: State, class_id: Str) -> List<Text> {
  db.subjects.all_with_key(it => it.class, class_id).keys()
}

pub fn in_class(db: State, class_id: Str) -> List<SubjectLabel> {
  ids_in_class(db, class_id).map(id => label(db, id))
}

pub data ClassSubjects { name: ClassName, subjects: List<SubjectLabel> }

export query of_class(_: Staff, db: State, class_id: Text) -> ClassSubjects {
  ClassSubjects { name: access.class_name(db, class_id), subjects: in_class(db, class_id) }
}

pub data Details { name: SubjectName, teacher_id: Text? }

export mutation add(
  _: Staff,
  edit db: State,
  edit tx: Tx,
  class_id: Text,
  details: Details,
) -> Text {
  _ = access.class_name(db, class_id)
  id = tx.new_id()
  subject = checked(db, tx, id, class_id, details)
  db.subjects.insert(id, subject)
  id
}

export mutation update(
  _: Staff,
  edit db: State,
  edit tx: Tx,
  id: Text,
  change: Edit<Details>,
) -> Details {
  saved = access.subject(db, id)
  subject = checked(db, tx, id, saved.class_id, change.over(details_of(saved)))
  save_over(edit db, id, subject, tx.now)
  details_of(subject)
}

pub fn save_over(edit db: State, id: Str, subject: Subject, now: Moment) {
  before = copy db
  db.subjects.put(id, subject)
  clashes.refuse_after_timetable_edit(before, db, now)
}

export mutation remove(_: Staff, edit db: State, edit tx: Tx, seen: Seen<SubjectLabel>) {
  seen.check_unchanged(label(db, seen.value.id))
  remove_with_periods(edit db, seen.value.id, tx.now)
}

pub fn remove_with_periods(edit db: State, id: Str, now: Moment) {
  class_id = access.subject(db, id).class_id
  projection.bring_counts_up_to_date(edit db, ids_in_class(db, class_id), now)
  clear_periods(edit db, class_id, id)
  db.counts.remove(id)
  db.subjects.remove(id)
}

fn clear_periods(edit db: State, class_id: Str, id: Str) {
  claim differs_only_in_week(old db, db, class_id)

  for (key, subject_id) in db.timetable.all().to_list() {
    invariant differs_only_in_week(old db, db, class_id)

    if key.2 == class_id and subject_id == id { db.timetable.remove(key) }
  }
}

spec fn differs_only_in_week(before: State, after: State, class_id: Str) -> Bool {
  identical(after, State { ..before, timetable: after.timetable })
    and every key: (Int, Period, Text) {
      key.2 == class_id or after.timetable.row(key) == before.timetable.row(key)
    }
}

fn details_of(subject: Subject) -> Details {
  Details { name: subject.name, teacher_id: subject.teacher_id }
}

// Makes the row to save under `id`, or else says what's wrong with the details.
fn checked(db: State, tx: Tx, id: Str, class_id: Str, details: Details) -> Subject {
  name = SubjectName.of(unicode.trim(details.name)) else fail calls.invalid("Enter a subject.")
  if in_class(db, class_id).any(other => other.id != id and is_same_name(other.name, name)) {
    fail calls.invalid("This class already has {name}.", field: "name")
  }

  teacher_id = details.teacher_id else fail calls.invalid("Choose who teaches it.")
  if not db.names.has(teacher_id) or tx.members.get(teacher_id)?.disabled != false {
    fail calls.invalid("That teacher has left the school. Choose another.")
  }

  Subject { class_id, name, teacher_id, color: color_for(db, name) }
}

fn is_same_name(a: Str, b: Str) -> Bool { unicode.name_key(a) == unicode.name_key(b) }

fn color_for(db: State, name: Str) -> Int {
  all = db.subjects.all().values()
  namesake = all.first_where(subject => is_same_name(subject.name, name))
  namesake?.color else (all.map(subject => subject.color + 1).max() else 0)
}
