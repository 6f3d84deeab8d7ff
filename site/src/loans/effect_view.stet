// What a loan would do to the two finishing dates.
import icons { Icon }
import ../../../src/borrowing { Effect, Shift }
import ../outlook_views { StandingBadge, finish_text }

pub view EffectView(effect: Effect, lender_subject: Str, borrower_subject: Str) {
  <dl class="effect">
    <ShiftRow subject={lender_subject} shift={effect.lender}/>
    <ShiftRow subject={borrower_subject} shift={effect.borrower}/>
  </dl>
}

view ShiftRow(subject: Str, shift: Shift) {
  <div>
    <dt>"{subject} finishes"</dt>
    <dd>
      if (shift.before, shift.after) is (some(before), some(after)) {
        if before.finish != after.finish {
          <span class="muted">{finish_text(before.finish)}</span>
          <Icon name={icons.arrow_right}/>
          <span class="sr-only">"becomes"</span>
        }
        <strong>{finish_text(after.finish)}</strong>
      }
      <StandingBadge outlook={shift.after}/>
    </dd>
  </div>
}
