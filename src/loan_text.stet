// Puts a loan into words. A loan outlasts its class and its subjects, so these may be gone.
import ../share/loan_status { Obstacle }
import ../share/names { ClassName, SubjectName }
import ../share/school_time { Slot }
import ../share/wording { periods }
import ./account
import ./rows { Loan, Party }
import ./schedule
import ./state { State }

pub fn class_name(db: State, loan: Loan) -> ClassName {
  db.classes.get(loan.class_id) else "a removed class"
}

pub fn subject_name(db: State, party: Party) -> SubjectName {
  db.subjects.get(party.subject_id)?.name else "a removed subject"
}

// Tells `reader_id` what's in a loan's way, or in the way of `count` loans like it.
pub fn explain(db: State, loan: Loan, obstacle: Obstacle, reader_id: Str, count: Int = 1) -> Text {
  subject = subject_name(db, loan.lender)
  (it, it_is, it_has): (Str, Str, Str) = if count == 1 {
    ("that period", "That period is", "That period has")
  } else {
    ("those periods", "Those periods are", "Those periods have")
  }

  match obstacle {
    :begun => "{it_has} already begun."
    :exam_time => "{it_is}n't before the exam."
    :period_lost => {
      "{it_is} lost to {schedule.lost_to(db, loan.class_id, loan.slot) else "an event"}."
    }
    :timetable_changed => "The timetable has changed, and {subject} no longer has {it}."
    :teacher_changed => "One of the two subjects has been removed or given to another teacher."
    :already_lent => "{it_has} been lent to someone else."
    :borrower_busy => "{who(db, loan.borrower, reader_id, "have", "has")} another class in {it}."
    :lender_not_counted => {
      "{who(db, loan.lender, reader_id, "haven't", "hasn't")} said how many periods {subject} still needs."
    }
    :lender_cannot_spare => {
      "{who(db, loan.lender, reader_id, "need", "needs")} {it} to finish {subject} before the exam."
    }
  }
}

// Gives each reason once, with all the periods that it's true of.
pub fn explain_each(
  db: State,
  blocked: [(Loan, Obstacle)],
  reader_id: Str,
) -> List<(List<Slot>, Text)> {
  var alike = Map<Text, List<(Loan, Obstacle)>>()
  for (loan, obstacle) in blocked {
    alike.get_or_insert(explain(db, loan, obstacle, reader_id), []).push((loan, obstacle))
  }

  alike.values().map(group => {
    (loan, obstacle) = group[0]
    (group.map(it => it.0.slot), explain(db, loan, obstacle, reader_id, count: group.size))
  })
}

pub fn explain_disabled(db: State, request: Loan, disabled: Party) -> Text {
  verb = if disabled == request.lender { "lend" } else { "borrow" }
  "{account.name_of(db, disabled.teacher_id)}'s account is disabled, so they can't {verb} a period."
}

// Tells `reader_id` that a lender can't spare all the periods that are wanted of them.
pub fn explain_limit(db: State, lender: Party, spare: Int, wanted: Int, reader_id: Str) -> Text {
  limit = if spare > 0 { "only {periods(spare)}" } else { "no period" }
  "{who(db, lender, reader_id, "can", "can")} spare {limit} of {subject_name(db, lender)}, and not {wanted}."
}

// The start of a sentence, such as "You need" or "Ravi Nair needs".
fn who(db: State, party: Party, reader_id: Str, verb_for_you: Str, verb: Str) -> Text {
  if party.teacher_id == reader_id { return "You {verb_for_you}" }
  "{account.name_of(db, party.teacher_id)} {verb}"
}
