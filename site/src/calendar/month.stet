// One month of the calendar.
import time { Date, YearMonth }
import ../../../share/scope
import ../../../share/wording { date_text, short_weekday, timetable_of }
import ../../../src/calendar { Entry }
import ../../../src/make_up_days
import ../../../src/term { Term }

pub view Month(
  month: YearMonth,
  current: Term,
  entries: List<Entry>,
  make_ups: List<make_up_days.Entry>,
  may_pick: Bool,
  on.pick: Date,
) {
  <div class="stack">
    <h2>"{time.month_names[month.month - 1]} {month.year}"</h2>
    <div class="days">
      for weekday in 1..=7 { <small class="muted">{short_weekday(weekday)}</small> }
      for date in month.first_day().through(month.last_day()) key date.day {
        on_day = entries.filter(entry => entry.lost.has_day(date))
        <div
          class="day"
          class.make-up={make_ups.any(entry => entry.date == date)}
          class.today={date == current.today}
          class.over={date < current.today or date.weekday() == 7}
          class.exam={current.exam == date}
          class.cut-short={not on_day.is_empty()}
          class.closed={on_day.any(entry => entry.lost.closes_school(current.bells.size))}
          style.grid-column-start="{date.weekday()}"
        >
          if may_pick {
            <button class="plain" aria-label="Lose {date_text(date)}" on.click={on.pick(date)}>
              "{date.day}"
            </button>
          } else {
            <span>"{date.day}"</span>
          }
          if current.exam == date { <small>"Exams"</small> }
          if make_ups.first_where(it => it.date == date) is some(entry) {
            whose = scope.text(entry.class_names)
            <small class="follows" title="{timetable_of(entry.follows)} · {whose}">
              "As {short_weekday(entry.follows)}"
            </small>
            if not scope.is_whole_school(entry.class_names) { <small class="only">{whose}</small> }
          }
          for entry in on_day {
            <small title={entry.lost.occasion}>{entry.lost.occasion}</small>
          }
        </div>
      }
    </div>
  </div>
}
