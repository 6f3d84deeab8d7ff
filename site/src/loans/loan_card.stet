// A request or a loan, with what its teacher can do about it.
import widgets/dialog
import widgets/toasts
import ../../../share/names { NoteText }
import ../../../share/wording { day_and_month, short_weekday, slot_text }
import ../../../src/bundles
import ../../../src/dry_runs
import ../../../src/loan_lists { LoanCard, Side, Stage }
import ../../../src/loans
import ../cancelling { confirm_cancelling }
import ../layout { Field }
import ./bundle_card { BundleView }
import ./effect_view { EffectView }

pub view LoanView(loan: LoanCard) {
  if loan.bundled.is_empty() { <PeriodView loan={loan}/> } else { <BundleView bundle={loan}/> }
}

view PeriodView(loan: LoanCard) {
  <article class="card loan" class.to-answer={loan.is_lender and loan.stage is :waiting}>
    <div class="when">
      <small>{short_weekday(loan.slot.date.weekday())}</small>
      <strong>{day_and_month(loan.slot.date)}</strong>
      <small>"Period {loan.slot.period}"</small>
    </div>
    <div class="stack what">
      <div class="row">
        <h3>{headline(loan)}</h3>
        <span class="badge {tone(loan.stage)}">{stage_name(loan.stage)}</span>
        <div class="row end"><Buttons loan={loan}/></div>
      </div>
      <Quote side={loan.borrower}/>
      <Quote side={loan.lender}/>
      if loan.problem is some(problem) { <p class="problem">{problem}</p> }
      if loan.effect is some(effect) {
        <EffectView
          effect={effect}
          lender_subject={loan.lender.subject}
          borrower_subject={loan.borrower.subject}
        />
      }
    </div>
  </article>
}

fn headline(loan: LoanCard) -> Text {
  LoanCard { class_name, lender, borrower, .. } = loan
  if loan.is_lender {
    "Your {class_name} {lender.subject} period, for {borrower.teacher}'s {borrower.subject}"
  } else {
    "{lender.teacher}'s {class_name} {lender.subject} period, for your {borrower.subject}"
  }
}

table stage_name(stage: Stage) -> Str {
  :waiting    => "Waiting"
  :unanswered => "Not answered in time"
  :agreed     => "Agreed"
  :held       => "Held"
  :lost       => "Lost"
  :declined   => "Declined"
  :withdrawn  => "Withdrawn"
  :given_back => "Given back"
  :cancelled  => "Cancelled"
}

table tone(stage: Stage) -> Literal {
  :waiting   => "warning"
  :agreed    => "success"
  :cancelled => "danger"
  else       => "muted"
}

pub view Quote(side: Side) {
  if side.note is some(note) {
    <p class="quote"><q>{note}</q> <small>{side.teacher}</small></p>
  }
}

view Buttons(loan: LoanCard) {
  live which = "{loan.class_name} on {slot_text(loan.slot)}"
  var is_declining = false

  match loan.stage {
    :waiting if loan.is_lender => {
      <button
        aria-label="Decline {loan.borrower.teacher} for {@which}"
        on.click={@is_declining = true}
      >
        "Decline"
      </button>
      <button
        class="primary"
        aria-label="Accept {loan.borrower.teacher} for {@which}"
        disabled={loan.problem is not none}
        on.click={
          await Server.loans.accept(loan.id)
          toasts.show("You've lent the period to {loan.borrower.teacher}.", kind: :success)
        }
      >
        "Accept"
      </button>
    }
    :waiting => {
      <button aria-label="Withdraw {@which}" on.click={await Server.loans.withdraw(loan.id)}>
        "Withdraw"
      </button>
    }
    :agreed if not loan.is_lender => {
      <button
        aria-label="Give back {@which}"
        on.click={if await confirm_giving_back(loan) { await Server.loans.give_back(loan.id) }}
      >
        "Give back"
      </button>
    }
    else => {}
  }
  if @is_declining {
    <DeclineDialog loan={loan} on.close={@is_declining = false}/>
  }
}

fn confirm_giving_back(loan: LoanCard) -> Bool {
  question = "Give the period back to {loan.lender.teacher}?"
  if not await dialog.confirm(question, accept: "Give it back") { return false }
  cancelled = await Server.dry_runs.of_giving_back(loan.id)
  await confirm_cancelling(cancelled)
}

pub view DeclineDialog(loan: LoanCard, on.close) {
  fn decline(note: NoteText?) {
    if loan.bundled.is_empty() {
      await Server.loans.decline(loan.id, note)
    } else {
      await Server.bundles.answer(loan.id, [], note)
    }

    await on.close()
  }

  <dialog.Dialog aria-label="Decline the request" on.close={on.close()}>
    <h2>"Decline {loan.borrower.teacher}'s request"</h2>
    <form key={loan.id} on.submit={await decline(form)}>
      <Field
        label="A note, if you like"
        name="note"
        placeholder="I've planned a test for that day"
        autocomplete="off"
        autofocus
      />
      <footer>
        <button type="button" on.click={on.close()}>"Cancel"</button>
        <button class="primary">"Decline it"</button>
      </footer>
    </form>
  </dialog.Dialog>
}
