// What the principal sees first: whatever is left to set up, and who needs help.
import icons { Icon }
import ../../../share/outlook { standing }
import ../../../share/wording { date_text }
import ../../../src/calendar
import ../../../src/classes
import ../../../src/loan_lists { RegisterLine }
import ../../../src/people
import ../../../src/progress { Progress }
import ../../../src/term { Term }
import ../outlook_views { StandingBadge }

const most_to_list = 8

pub view PrincipalDesk(current: Term) {
  live subjects = Server.progress.of_school()
  live register = Server.loan_lists.register()

  <Checklist current={current}/>
  if (@subjects, @register) is (some(subjects), some(register)) and not subjects.is_empty() {
    <div class="columns">
      <Behind subjects={subjects}/>
      <ComingLoans lines={register.filter(line => line.date >= current.today)}/>
    </div>
  }
}

// This goes away once every step is done.
view Checklist(current: Term) {
  live everyone = Server.people.list()
  live summaries = Server.classes.summaries()
  live entries = Server.calendar.list()

  (some(staff), some(all_classes), some(lost)) = (@everyone, @summaries, @entries) else return
  has_exam = current.exam is some(exam) and exam > current.today
  has_periods = not all_classes.is_empty() and all_classes.all(it => it.weekly_periods > 0)

  if has_exam and staff.size > 1 and has_periods and not lost.is_empty() { return }

  <section>
    <h2>"Get the term ready"</h2>
    <ol class="list checklist">
      <Step is_done={staff.size > 1} href="/people">"Invite the teachers"</Step>
      <Step is_done={has_exam} href="/setup">"Set the exam date, and check the bells"</Step>
      <Step is_done={has_periods} href="/setup">
        "Give each class its subjects and weekly periods"
      </Step>
      <Step is_done={not lost.is_empty()} href="/calendar">
        "Enter the festivals and other lost days"
      </Step>
    </ol>
  </section>
}

view Step(is_done: Bool, children: view(), ...a) {
  <li class.done={is_done}>
    if is_done {
      <Icon name={icons.circle_check} class="success"/>
      <span class="sr-only">"Done:"</span>
    } else {
      <Icon name={icons.circle} class="muted"/>
    }
    <div><a ...>children()</a></div>
  </li>
}

view Behind(subjects: List<Progress>) {
  live behind = subjects
    .filter(it => standing(it.outlook) is :behind)
    .sorted_by(it => it.outlook?.spare() else 0)
  live uncounted = subjects.count(it => it.outlook is none)

  <section class="behind">
    <header>
      <h2>"Behind: {@behind.size} of {subjects.size.with_noun("subject", "subjects")}"</h2>
      <a href="/progress">"See all"</a>
    </header>
    <ul class="list">
      for progress in @behind[..min(@behind.size, most_to_list)] key progress.subject.id {
        <li>
          <div>
            "{progress.subject.class_name} {progress.subject.name}"
            <small>{progress.subject.teacher}</small>
          </div>
          <StandingBadge outlook={progress.outlook}/>
        </li>
      }
    </ul>
    if @uncounted > 0 {
      <p class="muted">"{@uncounted.with_noun("subject has", "subjects have")} no count yet."</p>
    } else if @behind.is_empty() {
      <p class="empty">"Every subject will finish before the exam."</p>
    }
  </section>
}

view ComingLoans(lines: List<RegisterLine>) {
  <section class="coming">
    <header>
      <h2>"Loans from today"</h2>
      <a href="/loans?show=school">"See all"</a>
    </header>
    if lines.is_empty() { <p class="empty">"No lent periods are coming up."</p> }
    <ul class="list">
      for i, line in lines[..min(lines.size, most_to_list)] key i {
        <li>
          <div>
            "{line.class_name} has {line.borrower_subject} in place of {line.lender_subject}"
            <small>"{date_text(line.date)}, period {line.period} · {line.borrower}"</small>
          </div>
        </li>
      }
    </ul>
  </section>
}
