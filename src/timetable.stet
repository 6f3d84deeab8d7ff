// The weekly timetable, before any lost day or loan.
import ../share/school_time { Period, Weekday }
import ./state { State }

// Who teaches a class at this time each week.
pub fn weekly_teacher(db: State, weekday: Int, period: Period, class_id: Str) -> Text? {
  db.subjects.get(try db.timetable.get((weekday, period, class_id)))?.teacher_id
}

// A teacher whom the timetable gives two classes at once.
pub data Clash { teacher_id: Text, weekday: Int, period: Period, class_ids: (Text, Text) }

pub fn first_clash(db: State) -> Clash? {
  var class_of = Map<(Int, Period, Text), Text>()  // by weekday, period and teacher
  for (weekday, period, class_id) in db.timetable.all().keys() {
    teacher_id = weekly_teacher(db, weekday, period, class_id) else continue
    if class_of.get((weekday, period, teacher_id)) is some(other_id) {
      return Clash { teacher_id, weekday, period, class_ids: (other_id, class_id) }
    }

    class_of[(weekday, period, teacher_id)] = class_id
  }

  none
}

// Whether each period in the timetable has a bell, and a subject that its class takes.
pub fn is_well_formed(db: State) -> Bool {
  db.timetable.all().to_list().all((((weekday, period, class_id), subject_id)) => {
    Weekday.of(weekday) is not none
      and period <= db.bells.size
      and db.subjects.get(subject_id)?.class_id == class_id
  })
}
