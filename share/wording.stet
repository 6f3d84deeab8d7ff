// How dates and times are written, both on the page and in the server's refusals.
import time { Date, TimeOfDay }
import ./school_time { Slot }

const weekday_names: [Str; 7] = [
  "Monday", "Tuesday", "Wednesday", "Thursday", "Friday", "Saturday", "Sunday",
]

pub fn weekday_name(weekday: Int) -> Str { weekday_names[weekday - 1] }
pub fn short_weekday(weekday: Int) -> Str { weekday_name(weekday).first_bytes(3) }

pub fn timetable_of(weekday: Int) -> Text { "{weekday_name(weekday)}'s timetable" }

pub fn day_and_month(date: Date) -> Text {
  "{date.day} {time.month_names[date.month - 1].first_bytes(3)}"
}

pub fn date_text(date: Date) -> Text { "{short_weekday(date.weekday())} {day_and_month(date)}" }

pub fn slot_text(slot: Slot) -> Text { "{date_text(slot.date)}, period {slot.period}" }

// A slot has a comma in it, so semicolons set these apart.
pub fn slots_text(slots: [Slot]) -> Text { slots.map(slot => slot_text(slot)).join("; ") }

pub fn bell_text(bell: TimeOfDay) -> Text {
  "{(bell.hour + 11) % 12 + 1}:{bell.minute.zero_pad(2)}"
}

pub fn periods(count: Int) -> Text { count.with_noun("period", "periods") }

pub const no_counts_in_exams = "The exams have begun, so a count given now would be cleared. The principal has to set the next date first."

expect slot_text(Slot { date: Date { year: 2027, month: 3, day: 6 }, period: 2 })
  == "Sat 6 Mar, period 2"

expect school_time.bells_at(["09:05", "12:40", "13:00"]).map(bell_text) == ["9:05", "12:40", "1:00"]
