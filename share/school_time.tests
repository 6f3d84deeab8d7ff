// A day of March 2027, which began on a Monday.
pub fn march(day: Int) -> Date { Date.of(2027, 3, day) else panic("March has no such day") }

pub fn april(day: Int) -> Date { days_after(march(31), day) }

pub fn slot(day: Int, period: Period) -> Slot { Slot { date: march(day), period } }

// The moment when India's clocks show `clock` on that day of March.
pub fn moment(day: Int, clock: Str) -> Moment {
  time.parse("{march(day)}T{clock}:00+05:30") else panic("that isn't a time")
}

// This is when a scene begins.
pub const monday_afternoon = moment(1, "14:30")

test "a period is still to come until its bell rings" {
  expect next_slot(usual_bells, moment(1, "09:09")) == slot(1, 2)
  expect next_slot(usual_bells, moment(1, "09:10")) == slot(1, 3)
  expect next_slot(usual_bells, moment(1, "14:00")) == slot(2, 1)
}

test "the day changes at midnight in India" {
  expect today(moment(1, "23:59")) == march(1) and today(moment(2, "00:00")) == march(2)
  expect next_slot(usual_bells, moment(2, "00:00")) == slot(2, 1)
}
