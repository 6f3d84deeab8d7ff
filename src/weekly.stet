// The principal places each class's subjects in its week.
import calls { Seen }
import server/backend { Staff, Tx }
import ../share/school_time { Period, Weekday }
import ./access
import ./clashes
import ./projection
import ./state { State }
import ./subjects
import ./timetable

// A period in a class's week, and the subject that has it.
pub data Cell { class_id: Text, weekday: Weekday, period: Period, subject_id: Text? }

// A period in which a teacher has another class.
pub data Elsewhere { teacher_id: Text, weekday: Int, period: Period, class_name: Text }

// What the week's editor shows for one class.
pub data Grid { cells: List<Cell>, elsewhere: List<Elsewhere> }

export query plan(_: Staff, db: State, class_id: Text) -> Grid {
  var cells = List<Cell>()
  for weekday in 1..=6 {
    for period in 1..=db.bells.size { cells.push(cell_at(db, class_id, weekday, period)) }
  }

  Grid { cells, elsewhere: teachers_elsewhere(db, class_id) }
}

fn cell_at(db: State, class_id: Str, weekday: Weekday, period: Period) -> Cell {
  Cell { class_id, weekday, period, subject_id: db.timetable.get((weekday, period, class_id)) }
}

fn teachers_elsewhere(db: State, class_id: Str) -> List<Elsewhere> {
  teacher_ids =
    db.subjects.all_with_key(it => it.class, class_id).map(row => row.value().teacher_id)
  db.timetable.all().keys().filter_map(((weekday, period, other_id)) => {
    teacher_id = try timetable.weekly_teacher(db, weekday, period, other_id)
    if other_id == class_id or not teacher_ids.has(teacher_id) { return none }
    some(Elsewhere { teacher_id, weekday, period, class_name: try db.classes.get(other_id) })
  })
}

// Gives a period to a subject, or clears it.
export mutation assign(_: Staff, edit db: State, edit tx: Tx, seen: Seen<Cell>, subject_id: Text?) {
  Cell { class_id, weekday, period, .. } = seen.value
  seen.check_unchanged(cell_at(db, class_id, weekday, period))
  place(edit db, seen.value, subject_id, tx.now)
}

pub fn place(edit db: State, cell: Cell, subject_id: Text?, now: Moment) {
  Cell { class_id, weekday, period, .. } = cell
  if period > db.bells.size {
    fail calls.invalid("The day no longer has a period {period}.")
  }

  projection.bring_counts_up_to_date(edit db, subjects.ids_in_class(db, class_id), now)
  if subject_id is some(id) {
    if access.subject(db, id).class_id != class_id {
      fail calls.invalid("That subject belongs to another class.")
    }

    before = copy db
    db.timetable.put((weekday, period, class_id), id)
    clashes.refuse_after_timetable_edit(before, db, now)
  } else {
    db.timetable.remove((weekday, period, class_id))
  }
}
