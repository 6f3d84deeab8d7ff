// Where a teacher picks one of a colleague's periods to ask for.
import time { Date }
import widgets/dialog
import widgets/toasts
import ../../../share/loan_status { Obstacle }
import ../../../share/wording { slot_text }
import ../../../src/asking { Wish }
import ../../../src/borrowing { Chance }
import ../../../src/loans
import ../../../src/progress { Progress }
import ../../../src/subjects { SubjectLabel }
import ../../../src/weeks { Lesson }
import ../layout { Field, Shell }
import ../outlook_views { StandingBadge, finish_text }
import ../subject_color { hue }
import ../week_view { LessonTile, WeekGrid, WeekPicker }
import ./effect_view { EffectView }

view BorrowScreen(subject_id: Text, edit week: Date? = none) at "/borrow/{subject_id}" in Shell {
  live choices = await Server.borrowing.choices(subject_id, @week)
  live own = @choices.own
  var wanted: Lesson? = none

  <title>"Borrow a period"</title>
  <main class="flow">
    <header>
      <hgroup>
        <h1>"Borrow for {@own.subject.class_name} {@own.subject.name}"</h1>
        <p class="row own">
          if @own.outlook is some(outlook) and outlook.needed > 0 {
            <span>"Finishes: {finish_text(outlook.finish)}"</span>
          }
          <StandingBadge outlook={@own.outlook}/>
        </p>
      </hgroup>
      <WeekPicker week={@choices.week} on.choose={@week = value}/>
    </header>
    if @choices.offers.any(offer => offer.chance is :open(_)) {
      <p>
        "The coloured periods are those that a colleague can spare, and that you're free to take."
      </p>
    } else {
      <p class="alert">"There's no period to ask for in this week. Try another."</p>
    }
    <WeekGrid label="Class {@own.subject.class_name}" week={@choices.week}>
      view tile(lesson) {
        chance = @choices.offers.first_where(offer => offer.slot == lesson.slot)?.chance
        if chance is some(known) and lesson.lost_to is none {
          <OfferTile lesson={lesson} chance={known} on.pick={@wanted = lesson}/>
        } else {
          <div class="aside"><LessonTile lesson={lesson} viewpoint={:class}/></div>
        }
      }
    </WeekGrid>
    <Colleagues colleagues={@choices.colleagues}/>
    if @wanted is some(lesson) {
      <AskDialog
        own={@own.subject}
        lesson={lesson}
        colleagues={@choices.colleagues}
        on.close={@wanted = none}
      />
    }
  </main>
}

view OfferTile(lesson: Lesson, chance: Chance, on.pick) {
  match chance {
    :open(spare) => {
      <button
        class="plain period tinted open"
        style.--hue="{hue(lesson.subject.color)}"
        aria-label="Ask for {slot_text(lesson.slot)}"
        on.click={on.pick()}
      >
        <strong>{lesson.subject.name}</strong>
        <small>"{spare} to spare"</small>
      </button>
    }
    :asked => <div class="period free asked">
      <strong>{lesson.subject.name}</strong><small>"You've asked"</small>
    </div>
    :lender_disabled => <div class="period free">
      <strong>{lesson.subject.name}</strong><small>"Teacher's account is disabled"</small>
    </div>
    :blocked(obstacle) => {
      <div class="period free">
        <strong>{lesson.subject.name}</strong><small>{in_brief(obstacle)}</small>
      </div>
    }
  }
}

table in_brief(obstacle: Obstacle) -> Str {
  :begun               => "Over"
  :borrower_busy       => "You're teaching"
  :lender_not_counted  => "Not counted"
  :lender_cannot_spare => "None to spare"
  else                 => "Not available"
}

view Colleagues(colleagues: List<Progress>) {
  <section>
    <h2>"How your colleagues stand with this class"</h2>
    if colleagues.is_empty() { <p class="empty">"Nobody else teaches this class."</p> }
    <ul class="list colleagues">
      for colleague in colleagues.sorted_by(it => -(it.outlook?.spare() else 0))
          key colleague.subject.id {
        <li>
          <div>{colleague.subject.name} <small>{colleague.subject.teacher}</small></div>
          <StandingBadge outlook={colleague.outlook}/>
        </li>
      }
    </ul>
  </section>
}

// It goes on naming the teacher that it opened with, until the borrower chooses to ask the new one.
// So a second press of Send can't pass on a note that was meant for someone else.
view AskDialog(own: SubjectLabel, lesson: Lesson, colleagues: List<Progress>, on.close) {
  var lender = lesson.subject
  var note = ""
  live latest = colleagues.first_where(it => it.subject.id == @lender.id)?.subject
  live wish = Wish {
    borrower_id: own.id,
    lender_id: @lender.id,
    teacher_id: @lender.teacher_id,
    slot: lesson.slot,
  }

  live effect = Server.borrowing.preview(@wish)

  <dialog.Dialog aria-label="Ask for a period" on.close={on.close()}>
    <hgroup>
      <h2>"Ask {@lender.teacher}"</h2>
      <p>"For {@lender.name} with {own.class_name} on {slot_text(lesson.slot)}"</p>
    </hgroup>
    // allow(unchecked-edit): this makes a new request, and its note starts out blank.
    <form
      key="{slot_text(lesson.slot)} {@lender.teacher_id}"
      on.submit={
        _ = await Server.loans.ask(@wish, form)
        toasts.show("You've asked {@lender.teacher}.", kind: :success)
        await on.close()
      }
    >
      if @latest is some(latest) and latest.teacher_id != @lender.teacher_id {
        <div class="alert warning row" role="status">
          <p>"{latest.name} is now taught by {latest.teacher}."</p>
          <button type="button" class="end" on.click={@lender = latest}>"Ask them instead"</button>
        </div>
      }
      if @effect is some(some(known)) {
        <EffectView effect={known} lender_subject={@lender.name} borrower_subject={own.name}/>
      }
      <Field
        label="A note, if you like"
        name="note"
        value={edit @note}
        autocomplete="off"
        autofocus
      />
      <footer>
        <button type="button" on.click={on.close()}>"Cancel"</button>
        <button class="primary">"Send request"</button>
      </footer>
    </form>
  </dialog.Dialog>
}
