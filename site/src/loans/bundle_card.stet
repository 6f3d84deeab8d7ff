// A bundle that's waiting, with what its teacher can do about it.
import calls
import widgets/toasts
import ../../../share/names { NoteText }
import ../../../share/wording { periods, slot_text }
import ../../../src/borrowing { Effect }
import ../../../src/bundles
import ../../../src/loan_lists { LoanCard }
import ../../../src/loans
import ../layout { Field }
import ./effect_view { EffectView }
import ./loan_card { DeclineDialog, Quote }

pub view BundleView(bundle: LoanCard) {
  <article class="card stack bundle" class.to-answer={bundle.is_lender}>
    <div class="row">
      <h3>{headline(bundle)}</h3>
      <span class="badge warning">"Waiting"</span>
    </div>
    <Quote side={bundle.borrower}/>
    if bundle.is_lender { <Answering bundle={bundle}/> } else { <Withdrawing bundle={bundle}/> }
  </article>
}

fn headline(bundle: LoanCard) -> Text {
  LoanCard { class_name, lender, borrower, bundled, .. } = bundle
  if bundle.is_lender {
    "{bundled.size} of your {class_name} {lender.subject} periods, for {borrower.teacher}'s {borrower.subject}"
  } else {
    "{bundled.size} of {lender.teacher}'s {class_name} {lender.subject} periods, for your {borrower.subject}"
  }
}

view Answering(bundle: LoanCard) {
  var unticked = Set<Text>()
  var is_declining = false
  live ticked = bundle.bundled.map(it => copy it.id).filter(id => not @unticked.has(id))
  live declined = bundle.bundled.size - @ticked.size
  live latest = Server.bundles.preview(bundle.id, @ticked)
  live forecast = calls.keep_previous(@latest)
  live which = "{bundle.class_name} {bundle.lender.subject}"

  fn answer(note: NoteText?) {
    (lent, borrower) = (@ticked.size, copy bundle.borrower.teacher)
    await Server.bundles.answer(bundle.id, @ticked, note)
    if lent > 0 {
      toasts.show("You've lent {periods(lent)} to {borrower}.", kind: :success)
    }
  }

  // allow(unchecked-edit): the note starts out blank, and the server checks each ticked period.
  <form key={bundle.id} on.submit={await answer(form)}>
    <ul class="periods" aria-label="Periods to lend">
      for period in bundle.bundled {
        <li>
          <label>
            <input
              type="checkbox"
              checked={not @unticked.has(period.id)}
              on.change={
                if checked {
                  _ = @unticked.swap_remove(period.id)
                } else {
                  @unticked.add(period.id)
                }
              }
            />
            "{slot_text(period.slot)}"
          </label>
        </li>
      }
    </ul>
    <div aria-busy={@forecast.is_stale}>
      <Outcome bundle={bundle} effect={@forecast.value?.effect} problem={@forecast.value?.problem}/>
    </div>
    if @declined > 0 {
      <Field label="A note about those you decline, if you like" name="note" autocomplete="off"/>
    }
    <footer>
      <button
        type="button"
        aria-label="Decline all of {bundle.borrower.teacher}'s for {@which}"
        on.click={@is_declining = true}
      >
        "Decline all"
      </button>
      <button class="primary" disabled={@latest?.problem is not none}>
        if @declined == 0 { "Accept all" } else { "Accept {@ticked.size}, decline {@declined}" }
      </button>
    </footer>
  </form>
  if @is_declining {
    <DeclineDialog loan={bundle} on.close={@is_declining = false}/>
  }
}

view Withdrawing(bundle: LoanCard) {
  <ul class="periods">
    for period in bundle.bundled {
      <li>
        <span>"{slot_text(period.slot)}"</span>
        <button
          class="small"
          aria-label="Withdraw {bundle.class_name} on {slot_text(period.slot)}"
          on.click={await Server.loans.withdraw(period.id)}
        >
          "Withdraw"
        </button>
      </li>
    }
  </ul>
  <Outcome bundle={bundle} effect={bundle.effect} problem={bundle.problem}/>
  <div class="row">
    <button
      class="end"
      aria-label="Withdraw all of {bundle.class_name} {bundle.lender.subject}"
      on.click={await Server.bundles.withdraw(bundle.id)}
    >
      "Withdraw all"
    </button>
  </div>
}

view Outcome(bundle: LoanCard, effect: Effect?, problem: Text?) {
  if problem is some(text) { <p class="alert warning problem">{text}</p> }
  if effect is some(known) {
    <EffectView
      effect={known}
      lender_subject={bundle.lender.subject}
      borrower_subject={bundle.borrower.subject}
    />
  }
}
