// One of a teacher's own subjects, with its count.
import calls { Edit }
import editing { Draft }
import time
import widgets/dialog
import ../../../share/outlook { Outlook, PeriodCount, standing }
import ../../../share/school_time { exams_have_begun }
import ../../../share/wording { date_text }
import ../../../src/progress { Progress }
import ../../../src/term { Term }
import ../../../src/dry_runs
import ../cancelling { confirm_cancelling }
import ../outlook_views { StandingBadge, Timeline, finish_text }
import ../subject_color { hue }

// A count that's older than this gets a reminder.
const stale_after_days = 14

pub view SubjectCard(progress: Progress, waiting: Int, current: Term) {
  live title = "{progress.subject.class_name} {progress.subject.name}"
  live is_exam_time = exams_have_begun(current.exam, current.today)
  var is_counting = false

  <article class="card stack subject" aria-label={@title}>
    <h3>
      <span class="tinted" style.--hue="{hue(progress.subject.color)}">
        {progress.subject.class_name}
      </span>
      {progress.subject.name}
    </h3>
    <div class="row">
      <StandingBadge outlook={progress.outlook}/>
      if waiting > 0 {
        <a class="awaited" href="/loans">"{waiting.with_noun("request", "requests")} waiting"</a>
      }
    </div>
    if (progress.outlook, current.exam) is (some(outlook), some(exam)) {
      <Figures outlook={outlook}/>
      <Timeline finish={outlook.finish} today={current.today} exam={exam}/>
    } else if not @is_exam_time {
      <p class="muted">"Say how many periods you still need, to see when you'll finish."</p>
    }
    if not @is_exam_time
        and progress.counted_on is some(date)
        and time.days_between(date, current.today) > stale_after_days {
      <small class="warning">"You last counted on {date_text(date)}. Is it still right?"</small>
    }
    <div class="row actions">
      <button
        aria-label="Update the count for {@title}"
        disabled={current.exam is none or @is_exam_time}
        on.click={@is_counting = true}
      >
        "Update count"
      </button>
      <a class="button" href="/borrow/{progress.subject.id}" aria-label="Borrow for {@title}">
        "Borrow"
      </a>
      if standing(progress.outlook) is :behind {
        <a
          class="button primary"
          href="/catch-up/{progress.subject.id}"
          aria-label="Plan a catch-up for {@title}"
        >
          "Plan a catch-up"
        </a>
      }
    </div>
  </article>
  if @is_counting {
    <CountDialog progress={progress} title={@title} on.close={@is_counting = false}/>
  }
}

view Figures(outlook: Outlook) {
  <dl class="figures">
    <div><dt>"Needs"</dt><dd>"{outlook.needed}"</dd></div>
    <div><dt>"Has"</dt><dd>"{outlook.available}"</dd></div>
    <div>
      <dt>"Finishes"</dt><dd class.danger={outlook.spare() < 0}>{finish_text(outlook.finish)}</dd>
    </div>
  </dl>
}

view CountDialog(progress: Progress, title: Str, on.close) {
  var draft = Draft<PeriodCount?>.of(progress.outlook?.needed)

  fn save(needed: Edit<PeriodCount?>) {
    if @draft.value() is some(periods) {
      loans = await Server.dry_runs.of_count(progress.subject.id, periods)
      if not await confirm_cancelling(loans) { return }
    }

    _ = await Server.progress.set_count(progress.subject.id, needed)
    await on.close()
  }

  <dialog.Dialog aria-label="Count for {title}" on.close={on.close()}>
    <h2>{title}</h2>
    <form edits={edit @draft} key={progress.subject.id} on.submit={await save(form)}>
      <div>
        <label>
          "Periods you still need"
          <input
            aria-label="Periods you still need"
            type="number"
            value={edit @draft}
            required
            autofocus
          />
          <small>
            "This goes down by itself as each period begins. Correct it when the class goes faster or slower."
          </small>
        </label>
      </div>
      <footer>
        <button type="button" on.click={on.close()}>"Cancel"</button>
        <button class="primary">"Save"</button>
      </footer>
    </form>
  </dialog.Dialog>
}
