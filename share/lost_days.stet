// Teaching time that's lost to a festival, a sports day, a trip or the rains.
import json { Json }
import time { Date }
import ./names { Occasion }
import ./scope { Scope }
import ./school_time { Period, Slot, max_periods }

pub data LostDays {
  occasion: Occasion,
  first_day: Date,
  last_day: Date,
  first_period: Period = 1,
  last_period: Period = max_periods,
  class_ids: Scope = scope.whole_school,
}

// The principal sets every field, and every teacher may see them all.
pub LostDays is Json

pub fn LostDays.has_day(self, date: Date) -> Bool { @first_day <= date <= @last_day }

pub fn LostDays.covers(self, class_id: Str, slot: Slot) -> Bool {
  @has_day(slot.date)
    and @first_period <= slot.period <= @last_period
    and scope.covers(@class_ids, class_id)
}

pub fn LostDays.is_all_day(self, periods_a_day: Int) -> Bool {
  @first_period == 1 and @last_period >= periods_a_day
}

pub fn LostDays.closes_school(self, periods_a_day: Int) -> Bool {
  @is_all_day(periods_a_day) and scope.is_whole_school(@class_ids)
}
