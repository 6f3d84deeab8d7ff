// The forms for the exam date and the bells.
import editing { Draft }
import time { Date }
import widgets/dialog
import widgets/toasts
import ../../../share/school_time { Bells, max_periods }
import ../../../src/dry_runs
import ../../../src/term
import ../cancelling { confirm_proposal }
import ../layout { Field }

pub view ExamForm(exam: Date?) {
  var draft = Draft.of(exam)

  <section>
    <h2>"Exam date"</h2>
    <p class="muted">"Every subject has to finish its syllabus before this day."</p>
    <form
      edits={edit @draft}
      key="exam"
      on.submit={
        if @draft.value() is some(date) and not await confirm_exam(date) { return }
        await Server.term.set_exam(form)
        toasts.show("The exam date has been saved.", kind: :success)
      }
    >
      <Field label="Exams begin on" type="date" value={edit @draft} required/>
      <div><button>"Save exam date"</button></div>
    </form>
    <p class="muted">
      "From the day on which the exams begin, setting the next date starts a new term, and clears every count. Changing the date before that day keeps the counts."
    </p>
  </section>
}

// The counts are asked about last, since the exams may begin while the first warning is open.
fn confirm_exam(date: Date) -> Bool {
  if not await confirm_proposal(:move_exam(date)) { return false }
  cleared = await Server.dry_runs.counts_cleared(date)
  if cleared == 0 { return true }
  await dialog.confirm(
    "This would clear {cleared.with_noun("count", "counts")}",
    detail: "The last exams have begun, so this starts a new term. No subject can lend a period until its teacher gives a new count.",
    accept: "Start a new term",
    decline: "Go back",
    is_destructive: true,
  )
}

pub view BellsForm(bells: Bells) {
  var draft = Draft.of(bells)

  <section class="wide">
    <h2>"Bells"</h2>
    <p class="muted">"When each period begins. It can be lent up to that time."</p>
    <form
      edits={edit @draft}
      key="bells"
      on.submit={
        await Server.term.set_bells(form)
        toasts.show("The bells have been saved.", kind: :success)
      }
    >
      <div class="bells">
        for i, _ in @draft key i {
          <Field label="Period {i + 1}" type="time" value={edit @draft[i]} required/>
        }
      </div>
      <div class="row">
        <button>"Save bells"</button>
        <button
          type="button"
          class="ghost"
          disabled={@draft.size >= max_periods}
          on.click={_ = @draft.add()}
        >
          "Add a period"
        </button>
        <button type="button" class="ghost" disabled={@draft.size <= 1} on.click={_ = @draft.pop()}>
          "Remove the last"
        </button>
      </div>
    </form>
  </section>
}
