// The school's classes, such as 9A, which the principal adds and removes.
import calls { Edit }
import time { Date }
import unicode
import server/backend { Staff, Tx, User }
import ../share/lost_days { LostDays }
import ../share/names { ClassName, class_order }
import ../share/scope { Scope }
import ./access
import ./meaning
import ./rows { MakeUpDay }
import ./state { State }

pub data Class { key id: Text, name: ClassName }

pub fn in_order(db: State) -> List<Class> {
  found = db.classes.all().map(row => Class { id: row.key(), name: row.value() })
  found.sorted_by(class => class_order(class.name))
}

export query list(_: User, db: State) -> List<Class> { in_order(db) }

// How far the principal has got with a class.
pub data Summary { class: Class, subjects: Int, weekly_periods: Int }

export query summaries(_: Staff, db: State) -> List<Summary> {
  placed = db.timetable.all().keys()
  in_order(db).map(class => Summary {
    class,
    subjects: db.subjects.count_by(it => it.class, class.id),
    weekly_periods: placed.count(((_, _, class_id)) => class_id == class.id),
  })
}

export mutation add(_: Staff, edit db: State, edit tx: Tx, name: ClassName) -> Text {
  id = tx.new_id()
  db.classes.insert(id, unused_name(db, id, name))
  id
}

export mutation rename(_: Staff, edit db: State, id: Text, name: Edit<ClassName>) -> ClassName {
  new_name = unused_name(db, id, name.over(access.class_name(db, id)))
  db.classes.put(id, new_name)
  new_name
}

export mutation remove(_: Staff, edit db: State, id: Text) {
  if db.subjects.count_by(it => it.class, id) > 0 {
    fail calls.invalid("Remove this class's subjects first.")
  }

  take_off_lost_days(edit db, id)
  take_off_make_up_days(edit db, id)
  db.classes.remove(id)
}

fn unused_name(db: State, id: Str, typed: ClassName) -> ClassName {
  name = ClassName.of(unicode.trim(typed)) else fail calls.invalid("Enter a name.", field: "name")
  for class in in_order(db) {
    if class.id != id and unicode.name_key(class.name) == unicode.name_key(name) {
      fail calls.invalid("There's already a class called {class.name}.", field: "name")
    }
  }

  name
}

// ## The classes that lost days or a make-up day are for

// The same scope by name, in the order of `all_classes`.
pub fn names_in(class_ids: Scope, all_classes: [Class]) -> Scope {
  all_classes.filter(class => class_ids.has(class.id)).map(class => Text(class.name))
}

pub fn refuse_removed(db: State, class_ids: Scope) {
  for id in class_ids { _ = access.class_name(db, id) }
}

fn take_off_lost_days(edit db: State, class_id: Str) {
  for (id, lost) in db.lost_days.all().to_list() {
    match scope.without(lost.class_ids, class_id) {
      :unchanged => {}
      :some_classes(class_ids) => db.lost_days.put(id, LostDays { ..lost, class_ids })
      :nobody => db.lost_days.remove(id)
    }
  }
}

fn take_off_make_up_days(edit db: State, class_id: Str) {
  claim only_forgets(old db, db, class_id)

  for (date, day) in db.make_up_days.all().to_list() {
    invariant only_forgets(old db, db, class_id)

    match scope.without(day.class_ids, class_id) {
      :unchanged => {}
      :some_classes(class_ids) => db.make_up_days.put(date, MakeUpDay { ..day, class_ids })
      :nobody => db.make_up_days.remove(date)
    }
  }
}

// Only the days that named this class differ, and every other class follows what it did.
spec fn only_forgets(before: State, after: State, class_id: Str) -> Bool {
  identical(after, State { ..before, make_up_days: after.make_up_days })
    and every date: Date {
      after.make_up_days.row(date) == before.make_up_days.row(date)
        or (before.make_up_days.row(date) is some(day) and day.class_ids.has(class_id))
    }
    and every date: Date, id: Text {
      id == class_id or meaning.weekday(after, id, date) == meaning.weekday(before, id, date)
    }
}
