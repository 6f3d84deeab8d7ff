// The make-up days, beside the calendar's months.
import calls
import icons { Icon }
import time { Date }
import widgets/dialog
import ../../../share/scope
import ../../../share/wording { date_text, timetable_of }
import ../../../src/make_up_days { Entry }
import ../cancelling { confirm_proposal }

pub view MakeUpList(today: Date, entries: List<Entry>, may_remove: Bool) {
  live coming = entries.filter(entry => entry.date >= today)
  live past = entries.filter(entry => entry.date < today).reversed()

  <section class="make-up-days">
    <h2>"Make-up days"</h2>
    if @coming.is_empty() { <p class="empty">"No make-up days are coming up."</p> }
    <ul class="list">
      for entry in @coming {
        <MakeUpRow entry={entry} may_remove={may_remove and entry.date > today}/>
      }
    </ul>
    if not @past.is_empty() {
      <details>
        <summary>"Earlier make-up days"</summary>
        <ul class="list">
          for entry in @past { <MakeUpRow entry={entry} may_remove={false}/> }
        </ul>
      </details>
    }
  </section>
}

view MakeUpRow(entry: Entry, may_remove: Bool) {
  live decision = calls.deciding_on(entry)
  live name = "the make-up day on {date_text(entry.date)}"

  <li>
    <div>
      {timetable_of(entry.follows)}
      <small>"{date_text(entry.date)} · {scope.text(entry.class_names)}"</small>
    </div>
    if may_remove {
      <button
        class="ghost icon"
        aria-label="Remove {@name}"
        on.click={
          detail = "Its classes go back to Saturday's timetable."
          if await dialog.confirm("Remove {@name}?", detail: detail, accept: "Remove")
              and await confirm_proposal(:remove_make_up_day(entry.date)) {
            await Server.make_up_days.remove(@decision.seen)
          }
        }
      >
        <Icon name={icons.trash_2}/>
      </button>
    }
  </li>
}
