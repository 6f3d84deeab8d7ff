// Where a teacher looks over a plan for a subject that's behind, and asks for all of it at once.
import calls
import router
import widgets/toasts
import ../../../share/names { NoteText }
import ../../../share/outlook { Outlook }
import ../../../share/school_time { Slot }
import ../../../share/wording { periods, slot_text }
import ../../../src/asking { Pick }
import ../../../src/bundles
import ../../../src/catch_up { Plan, Preview }
import ../../../src/loan_lists
import ../../../src/subjects { SubjectLabel }
import ../layout { Shell }
import ../outlook_views { StandingBadge, finish_text }

view CatchUpScreen(subject_id: Text) at "/catch-up/{subject_id}" in Shell {
  live latest = await Server.catch_up.plan(subject_id)
  live awaited = await Server.loan_lists.awaited()
  live waiting = @awaited.count(id => id == subject_id)

  <title>"Plan a catch-up"</title>
  <main class="flow catch-up">
    <header>
      <hgroup>
        <h1>"Catch up on {@latest.own.class_name} {@latest.own.name}"</h1>
        if @waiting > 0 {
          <p>
            "You have {@waiting.with_noun("request", "requests")} waiting, which the dates here leave out."
          </p>
        }
      </hgroup>
      <a class="button" href="/borrow/{subject_id}">"Pick a single period"</a>
    </header>
    <Planner latest={@latest}/>
  </main>
}

// The periods stay as they were first shown, so that nobody asks for one that they haven't seen.
view Planner(latest: Plan) {
  var held = latest
  var unticked = Set<Slot>()
  var note = ""
  var refusal: Text? = none
  live is_current = latest.picks == @held.picks
  live plan = if @is_current { latest } else { @held }
  live ticked = @plan.picks.filter(pick => not @unticked.has(pick.slot))
  live answer = Server.catch_up.preview(latest.own.id, @ticked)
  live preview = calls.keep_previous(@answer)

  fn start_over(fresh: Plan, why: Text?) {
    @held = fresh
    @unticked = Set()
    @refusal = why
  }

  fn send(typed: NoteText?) {
    (subject_id, count) = (copy latest.own.id, @ticked.size)
    @refusal = none
    await Server.bundles.send(subject_id, @ticked, typed) catch e {
      if e.code != "plan_is_stale" { fail e }
      fresh = await Server.catch_up.plan(subject_id)
      start_over(fresh, e.message)
      return
    }

    @note = ""
    toasts.show("You've asked for {periods(count)}.", kind: :success)
    router.push("/")
  }

  if @refusal is some(why) {
    // It takes the focus, since the button that was pressed may be far below.
    <p class="alert danger refusal" role="alert" tabindex="-1" autofocus>
      "Nothing was sent. {why} Here is a fresh plan."
    </p>
  }
  if not @is_current {
    <div class="alert warning row" role="status">
      <p>"Things have changed since this plan was made. {@preview.value?.problem else ""}"</p>
      <button class="end" on.click={start_over(latest, none)}>"Plan afresh"</button>
    </div>
  }
  if @plan.uncovered > 0 {
    <p class="alert warning uncovered">
      "{@plan.uncovered.with_noun("period remains", "periods remain")} uncovered, as no more can be borrowed."
    </p>
  }
  if @plan.picks.is_empty() {
    <section>
      <h2>"There's nothing to propose"</h2>
      for i, reason in @plan.why_empty key i { <p>{reason}</p> }
    </section>
  } else {
    <section aria-busy={@preview.is_stale}>
      <h2>"Your {@plan.own.name}"</h2>
      <Figures subject={@plan.own} preview={@preview.value}/>
    </section>
    for teacher_id in Set.of(@plan.lenders.map(it => copy it.teacher_id)).keys() {
      <Colleague
        subjects={@plan.lenders.filter(it => it.teacher_id == teacher_id)}
        picks={@plan.picks.filter(it => it.teacher_id == teacher_id)}
        unticked={edit @unticked}
        preview={@preview.value}
      />
    }
    <form on.submit={await send(form)}>
      <div>
        <label>
          "A note, if you like"
          <input name="typed" value={edit @note} autocomplete="off"/>
        </label>
      </div>
      <footer>
        <button class="primary" disabled={@ticked.is_empty()}>
          "Ask for {periods(@ticked.size)}"
        </button>
      </footer>
    </form>
  }
}

// One colleague's periods. They may have more than one subject with the class.
view Colleague(
  subjects: List<SubjectLabel>,
  picks: List<Pick>,
  edit unticked: Set<Slot>,
  preview: Preview?,
) {
  <section>
    <h2>{subjects.first()?.teacher else ""}</h2>
    <ul class="periods">
      for pick in picks {
        <li>
          <label>
            <input
              type="checkbox"
              checked={not @unticked.has(pick.slot)}
              on.change={
                if checked {
                  _ = @unticked.swap_remove(pick.slot)
                } else {
                  @unticked.add(pick.slot)
                }
              }
            />
            <span class="when">"{slot_text(pick.slot)}"</span>
            if subjects.size > 1 {
              <small>{subjects.first_where(it => it.id == pick.lender_id)?.name else ""}</small>
            }
          </label>
        </li>
      }
    </ul>
    for subject in subjects { <Figures subject={subject} preview={preview}/> }
  </section>
}

view Figures(subject: SubjectLabel, preview: Preview?) {
  live shift = preview?.shifts.first_where(it => it.0 == subject.id).map(it => it.1)

  <dl class="figures" aria-label={subject.name}>
    <Figure label="{subject.name} finishes, as things are" outlook={@shift?.before}/>
    <Figure label="If everything ticked is accepted" outlook={@shift?.after}/>
  </dl>
}

view Figure(label: Str, outlook: Outlook?) {
  <div>
    <dt>{label}</dt>
    <dd>
      if outlook is some(known) {
        <strong>{finish_text(known.finish)}</strong><StandingBadge outlook={known}/>
      } else {
        "–"
      }
    </dd>
  </div>
}
