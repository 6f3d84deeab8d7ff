// The days until the exam, which of them are lost, and which Saturdays make up for them.
import icons { Icon }
import time { Date }
import widgets/dialog
import ../../../share/lost_days { LostDays }
import ../../../share/school_time { days_after }
import ../../../share/scope
import ../../../share/wording { date_text, weekday_name }
import ../../../src/account
import ../../../src/calendar { Entry }
import ../../../src/make_up_days
import ../../../src/term { Term }
import ../cancelling { confirm_proposal }
import ../layout { Shell }
import ./lost_days_dialog { LostDaysDialog }
import ./make_up_dialog { MakeUpDialog }
import ./make_up_list { MakeUpList }
import ./month { Month }

view CalendarScreen() at "/calendar" in Shell {
  live me = await Server.account.me()
  live current = await Server.term.current()
  live entries = await Server.calendar.list()
  live make_ups = await Server.make_up_days.list()
  live last_day = max(@current.today, @current.exam else @current.today)
  live last_month = max(@last_day, @make_ups.last()?.date else @last_day).year_month()
  var adding_on: Date? = none
  var is_adding_make_up = false

  <title>"Calendar"</title>
  <main class="flow">
    <header>
      <hgroup>
        <h1>"Calendar"</h1>
        <p>
          if @current.exam is some(exam) {
            "Exams from {date_text(exam)}"
          } else {
            "No exam date yet"
          }
        </p>
      </hgroup>
      if @me.is_principal {
        <button on.click={@is_adding_make_up = true}>"Add a make-up day"</button>
        <button class="primary" on.click={@adding_on = @current.today}>"Add lost days"</button>
      }
    </header>
    if @current.today < @last_day {
      <DaysLeft current={@current} exam={@last_day} entries={@entries} make_ups={@make_ups}/>
    }
    <div class="columns">
      <section class="wide">
        <div class="months">
          for month in @current.today.year_month().through(@last_month) key "{month}" {
            <Month
              month={month}
              current={@current}
              entries={@entries}
              make_ups={@make_ups}
              may_pick={@me.is_principal}
              on.pick={@adding_on = value}
            />
          }
        </div>
      </section>
      <div class="stack lists">
        <EntryList current={@current} entries={@entries} may_remove={@me.is_principal}/>
        if not @make_ups.is_empty() {
          <MakeUpList today={@current.today} entries={@make_ups} may_remove={@me.is_principal}/>
        }
      </div>
    </div>
    if @adding_on is some(date) {
      <LostDaysDialog date={date} periods_a_day={@current.bells.size} on.close={@adding_on = none}/>
    }
    if @is_adding_make_up {
      <MakeUpDialog today={@current.today} on.close={@is_adding_make_up = false}/>
    }
  </main>
}

// Shows how unevenly the weekdays have fared, from tomorrow until the exam.
view DaysLeft(current: Term, exam: Date, entries: List<Entry>, make_ups: List<make_up_days.Entry>) {
  live dates = days_after(current.today, 1).through(days_after(exam, -1))
  live closures = entries.filter(entry => entry.lost.closes_school(current.bells.size))

  <dl class="stats days-left">
    for weekday in 1..=6 {
      days = @dates.filter(date => school_weekday(date, make_ups) == weekday)
      lost = days.count(date => @closures.any(entry => entry.lost.has_day(date)))
      <div>
        <dt>"{weekday_name(weekday)}s"</dt>
        <dd>"{days.size - lost} left"</dd>
        <dd class.danger={lost > 0}>
          if lost > 0 { "{lost} lost" } else { "None lost" }
        </dd>
      </div>
    }
  </dl>
}

// A make-up day for only some classes is still a Saturday for the school.
fn school_weekday(date: Date, make_ups: [make_up_days.Entry]) -> Int {
  make_ups.first_where(it => it.date == date and scope.is_whole_school(it.class_names))?.follows
    else date.weekday()
}

view EntryList(current: Term, entries: List<Entry>, may_remove: Bool) {
  live coming = entries.filter(entry => entry.lost.last_day >= current.today)
  live past = entries.filter(entry => entry.lost.last_day < current.today).reversed()

  <section>
    <h2>"Lost days"</h2>
    if @coming.is_empty() { <p class="empty">"No festivals or events are coming up."</p> }
    <ul class="list">
      for entry in @coming {
        <EntryRow entry={entry} current={current} may_remove={may_remove}/>
      }
    </ul>
    if not @past.is_empty() {
      <details>
        <summary>"Earlier"</summary>
        <ul class="list">
          for entry in @past {
            <EntryRow entry={entry} current={current} may_remove={may_remove}/>
          }
        </ul>
      </details>
    }
  </section>
}

view EntryRow(entry: Entry, current: Term, may_remove: Bool) {
  <li>
    <div>{entry.lost.occasion} <small>{extent(entry, current.bells.size)}</small></div>
    if may_remove {
      <button
        class="ghost icon"
        aria-label="Remove {entry.lost.occasion}"
        on.click={
          if not await dialog.confirm(
            "Remove {entry.lost.occasion}?",
            detail: effect_of_removing(entry.lost, current.today),
            accept: "Remove",
          ) {
            return
          }
          if await confirm_proposal(:remove_lost_days(entry.id)) {
            await Server.calendar.remove(entry.id)
          }
        }
      >
        <Icon name={icons.trash_2}/>
      </button>
    }
  </li>
}

fn effect_of_removing(lost: LostDays, today: Date) -> Text {
  var text = "Its lessons go back in the timetable."
  if lost.first_day <= today {
    text.add(" Those that have begun will count as taught.")
    text.add(" If some really were lost, add those days first.")
  }

  text
}

// As in "Thu 4 Mar to Fri 5 Mar · periods 5 to 8 · 9A, 9B".
fn extent(entry: Entry, periods_a_day: Int) -> Text {
  LostDays { first_day, last_day, first_period, last_period, .. } = entry.lost
  var text = date_text(first_day)
  if last_day != first_day { text.add(" to {date_text(last_day)}") }
  if first_period == last_period {
    text.add(" · period {first_period}")
  } else if not entry.lost.is_all_day(periods_a_day) {
    text.add(" · periods {first_period} to {last_period}")
  }

  if not scope.is_whole_school(entry.class_names) { text.add(" · {scope.text(entry.class_names)}") }
  text
}
