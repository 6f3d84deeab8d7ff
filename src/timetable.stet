// The weekly timetable, before any lost day or loan.
import ../share/school_time { Period, Weekday }
import ./state { State }

// Who teaches a class at this time each week.
pub fn weekly_teacher(db: State, weekday: Int, period: Period, class_id: Str) -> Text? {
  db.subjects.get(try db.timetable.get((weekday, period, class_id)))?.teacher_id
}

// A teacher whom the timetable gives two classes at once.
pub data Clash { teacher_id: Text, weekday: Int, period: Period, class_ids: (Text, Text) }

pub spec fn is_free_of_clashes(db: State) -> Bool {
  every weekday: Int, period: Period, a: Text, b: Text {
    if a != b and weekly_teacher(db, weekday, period, a) is some(teacher_id) {
      weekly_teacher(db, weekday, period, b) != teacher_id
    }
  }
}

pub fn first_clash(db: State) -> Clash? {
  claim if result is none { is_free_of_clashes(db) }

  var class_of = Map<(Int, Period, Text), Text>()  // by weekday, period and teacher
  keys = db.timetable.all().keys()
  for done, (weekday, period, class_id) in keys {
    invariant every (day, hour, id) in keys[..done] {
      if weekly_teacher(db, day, hour, id) is some(teacher) {
        class_of.get((day, hour, teacher)) == id
      }
    }

    teacher_id = weekly_teacher(db, weekday, period, class_id) else continue
    if class_of.get((weekday, period, teacher_id)) is some(other_id) {
      return Clash { teacher_id, weekday, period, class_ids: (other_id, class_id) }
    }

    class_of[(weekday, period, teacher_id)] = class_id
  }

  none
}

// Whether each period in the timetable has a bell, and a subject that its class takes.
pub fn is_well_formed(db: State) -> Bool {
  db.timetable.all().to_list().all((((weekday, period, class_id), subject_id)) => {
    Weekday.of(weekday) is not none
      and period <= db.bells.size
      and db.subjects.get(subject_id)?.class_id == class_id
  })
}
