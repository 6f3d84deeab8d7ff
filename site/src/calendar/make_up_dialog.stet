// The form in which the principal adds a make-up day.
import calls
import time { Date }
import widgets/dialog
import ../../../share/school_time { days_after }
import ../../../share/wording { timetable_of }
import ../../../src/make_up_days { Details }
import ../cancelling { confirm_proposal }
import ../layout { Field }
import ./class_picker { ClassChoice, ClassPicker }

pub view MakeUpDialog(today: Date, on.close) {
  var date: Date? = next_saturday(today)
  var follows = 1
  var only = ClassChoice()

  <dialog.Dialog aria-label="Add a make-up day" on.close={on.close()}>
    <h2>"Add a make-up day"</h2>
    <form
      on.submit={
        entered = Details {
          date: @date else fail calls.invalid("Enter the date."),
          follows: @follows,
          class_ids: @only.class_ids(),
        }
        if not await confirm_proposal(:add_make_up_day(entered)) { return }
        await Server.make_up_days.add(entered)
        await on.close()
      }
    >
      <Field label="Saturday" type="date" value={edit @date} required autofocus/>
      <label>
        "Follows"
        <select value={edit @follows}>
          for weekday in 1..=5 { <option value="{weekday}">{timetable_of(weekday)}</option> }
        </select>
      </label>
      <ClassPicker choice={edit @only}/>
      <footer>
        <button type="button" on.click={on.close()}>"Cancel"</button>
        <button class="primary">"Add"</button>
      </footer>
    </form>
  </dialog.Dialog>
}

fn next_saturday(today: Date) -> Date { days_after(days_after(today, 2).monday(), 5) }
