// The form in which the principal enters lost days.
import calls
import time { Date }
import widgets/dialog
import ../../../share/lost_days { LostDays }
import ../../../share/names { Occasion }
import ../../../share/school_time { Period, max_periods }
import ../../../src/calendar
import ../cancelling { confirm_proposal }
import ../layout { Field }
import ./class_picker { ClassChoice, ClassPicker }

pub view LostDaysDialog(date: Date, periods_a_day: Int, on.close) {
  var occasion = ""
  var first_day: Date? = date
  var last_day: Date? = none
  var is_all_day = true
  var first_period: Period = 1
  var last_period: Period = Period.of(periods_a_day) else max_periods
  var only = ClassChoice()

  <dialog.Dialog aria-label="Add lost days" on.close={on.close()}>
    <h2>"Add lost days"</h2>
    <form
      on.submit={
        first = @first_day else fail calls.invalid("Enter the first day.")
        entered = LostDays {
          occasion: Occasion.of(@occasion.trim()) else "No lessons",
          first_day: first,
          last_day: @last_day else first,
          first_period: if @is_all_day { 1 } else { @first_period },
          last_period: if @is_all_day { max_periods } else { @last_period },
          class_ids: @only.class_ids(),
        }
        if not await confirm_proposal(:add_lost_days(entered)) { return }
        await Server.calendar.add(entered)
        await on.close()
      }
    >
      <Field
        label="Occasion"
        value={edit @occasion}
        maxlength="60"
        placeholder="Such as Holi"
        required
        autofocus
      />
      <div class="pair">
        <Field label="First day" type="date" value={edit @first_day} required/>
        <Field label="Last day, if more than one" type="date" value={edit @last_day}/>
      </div>
      <label><input type="checkbox" role="switch" checked={edit @is_all_day}/>"All day"</label>
      if not @is_all_day {
        <div class="pair">
          <Field
            label="From period"
            type="number"
            min="1"
            max="{periods_a_day}"
            value={edit @first_period}
            required
          />
          <Field
            label="To period"
            type="number"
            min="1"
            max="{periods_a_day}"
            value={edit @last_period}
            required
          />
        </div>
      }
      <ClassPicker choice={edit @only}/>
      <footer>
        <button type="button" on.click={on.close()}>"Cancel"</button>
        <button class="primary">"Add"</button>
      </footer>
    </form>
  </dialog.Dialog>
}
