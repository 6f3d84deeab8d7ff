// Days and periods, as the school counts them.
import time { Date, TimeOfDay }

pub const max_periods = 10

pub type Period = Int where 1 <= it <= max_periods
pub type Weekday = Int where 1 <= it <= 6  // Monday to Saturday

// One period of one day.
pub data Slot { date: Date, period: Period }

pub Slot is Ordered

// A number that sorts as the slots do. A proof can follow a walk through an index of numbers, but
// not through one of dates.
pub fn Slot.rank(self) -> Int {
  ((@date.year * 100 + @date.month) * 100 + @date.day) * 100 + @period
}

// When each period of the day begins.
pub type Bells = List<TimeOfDay>
  where 1 <= it.size <= max_periods and is_rising(it),
    "Give 1 to 10 times, each later than the one before."

pub fn is_rising(times: [TimeOfDay]) -> Bool {
  for i in 1..times.size {
    if times[i] <= times[i - 1] { return false }
  }

  true
}

pub const usual_bells: Bells =
  bells_at(["08:30", "09:10", "09:50", "10:45", "11:25", "12:40", "13:20", "14:00"])

pub fn bells_at(times: [Str]) -> Bells {
  Bells.of(times.filter_map(text => TimeOfDay.parse(text))) else panic("they're out of order")
}

// India has one time zone, and no summer time.
const ahead_of_utc = 330m

pub fn today(now: Moment) -> Date { time.date(now + ahead_of_utc) }

// This is true from the first day of the exams until the principal sets the next date.
pub fn exams_have_begun(exam: Date?, date: Date) -> Bool {
  exam is some(first_day) and first_day <= date
}

// The first period that hasn't begun. It may be on a day that has no lessons.
pub fn next_slot(bells: Bells, now: Moment) -> Slot {
  // Every earlier day is over, and one of today's periods has begun just if its bell has rung.
  claim result.date >= today(now)
  claim if today(now) < last_date {
    every index, bell in bells {
      (Slot { date: today(now), period: index + 1 } < result)
        == (bell <= time.time_of_day(now + ahead_of_utc))
    }
  }

  claim every slot: Slot {
    if slot.date > today(now) { slot >= result }
  }

  clock = time.time_of_day(now + ahead_of_utc)
  match bells.find_where(bell => clock < bell) {
    some(index) => Slot { date: today(now), period: index + 1 }
    none => first_slot(days_after(today(now), 1))
  }
}

pub fn first_slot(date: Date) -> Slot { Slot { date, period: 1 } }

pub fn slots_of_days(first: Date, last: Date) -> List<Slot> {
  var slots = List<Slot>()
  for date in first.through(last) {
    for period in 1..=max_periods { slots.push(Slot { date, period }) }
  }

  slots
}

// This stops at either end of the calendar, so that no date in an address can make it fail.
pub fn days_after(date: Date, days: Int) -> Date {
  date.plus_days(days) else if days < 0 { first_date } else { last_date }
}

const first_date = Date { year: 0, month: 1, day: 1 }
const last_date = Date { year: 9999, month: 12, day: 31 }
