// The school's classes, such as 9A, which the principal adds and removes.
import calls { Edit }
import unicode
import server/backend { Staff, Tx, User }
import ../share/names { ClassName, class_order }
import ./access
import ./calendar
import ./make_up_days
import ./state { State }

pub data Class { key id: Text, name: ClassName }

pub fn in_order(db: State) -> List<Class> {
  found = db.classes.all().map(row => Class { id: row.key(), name: row.value() })
  found.sorted_by(class => class_order(class.name))
}

export query list(_: User, db: State) -> List<Class> { in_order(db) }

// How far the principal has got with a class.
pub data Summary { class: Class, subjects: Int, weekly_periods: Int }

export query summaries(_: Staff, db: State) -> List<Summary> {
  placed = db.timetable.all().keys()
  in_order(db).map(class => Summary {
    class,
    subjects: db.subjects.count_by(it => it.class, class.id),
    weekly_periods: placed.count(((_, _, class_id)) => class_id == class.id),
  })
}

export mutation add(_: Staff, edit db: State, edit tx: Tx, name: ClassName) -> Text {
  id = tx.new_id()
  db.classes.insert(id, unused_name(db, id, name))
  id
}

export mutation rename(_: Staff, edit db: State, id: Text, name: Edit<ClassName>) -> ClassName {
  new_name = unused_name(db, id, name.over(access.class_name(db, id)))
  db.classes.put(id, new_name)
  new_name
}

export mutation remove(_: Staff, edit db: State, id: Text) {
  if db.subjects.count_by(it => it.class, id) > 0 {
    fail calls.invalid("Remove this class's subjects first.")
  }

  calendar.forget_class(edit db, id)
  make_up_days.forget_class(edit db, id)
  db.classes.remove(id)
}

fn unused_name(db: State, id: Str, typed: ClassName) -> ClassName {
  name = ClassName.of(unicode.trim(typed)) else fail calls.invalid("Enter a name.", field: "name")
  for class in in_order(db) {
    if class.id != id and unicode.name_key(class.name) == unicode.name_key(name) {
      fail calls.invalid("There's already a class called {class.name}.", field: "name")
    }
  }

  name
}
