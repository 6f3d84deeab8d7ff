// The weekly timetable, before any lost day or loan.
import ../share/school_time { Period, Weekday }
import ./state { State }

// Who teaches a class at this time each week.
pub fn weekly_teacher(db: State, weekday: Int, period: Period, class_id: Str) -> Text? {
  db.subjects.get(try db.timetable.get((weekday, period, class_id)))?.teacher_id
}

// Whether each period in the timetable has a bell, and a subject that its class takes.
pub fn is_well_formed(db: State) -> Bool {
  db.timetable.all().to_list().all((((weekday, period, class_id), subject_id)) => {
    Weekday.of(weekday) is not none
      and period <= db.bells.size
      and db.subjects.get(subject_id)?.class_id == class_id
  })
}
