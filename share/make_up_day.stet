// A Saturday that runs on another weekday's timetable.

pub type FollowedDay = Int where 1 <= it <= 5  // Monday to Friday

pub data MakeUpDay {
  follows: FollowedDay,
  class_ids: List<Text> = [],  // This is empty if it's for the whole school.
}

pub fn MakeUpDay.covers(self, class_id: Str) -> Bool {
  @class_ids.is_empty() or @class_ids.has(class_id)
}
