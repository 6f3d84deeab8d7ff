// Lost days and make-up days in March 2027. Its dates and periods are in share/school_time.tests.
import ../../share/lost_days { LostDays }
import ../../share/school_time { march }
import ../../share/scope { Scope }
import ../make_up_days { Details }

pub fn holiday(day: Int) -> LostDays {
  LostDays { occasion: "Holiday", first_day: march(day), last_day: march(day) }
}

pub fn like_tuesday(day: Int, class_ids: Scope = scope.whole_school) -> Details {
  Details { date: march(day), follows: 2, class_ids }
}
