// What the server saves, and the rules that every change has to follow.
import time { Date }
import server/members
import server/private_rows { Private }
import server/saved_state
import server/store
import ../share/loan_status { Status }
import ../share/lost_days { LostDays }
import ../share/names { ClassName, UserName }
import ../share/school_time { Bells, Period, next_slot, usual_bells }
import ./lending
import ./loan_rules
import ./notices
import ./projection
import ./roles { Role }
import ./rows { Count, Loan, LoanIndexes, LostDayIndexes, Note, Subject, SubjectIndexes }
import ./timetable { first_clash, is_well_formed }

pub type State {
  // By user id. Teachers are shown these, and never each other's email addresses.
  pub names: store.Table<Text, UserName> = store.Table(),
  pub exam: Date? = none,  // The first day of the exams, which has no lessons.
  pub bells: Bells = usual_bells,
  pub classes: store.Table<Text, ClassName> = store.Table(),  // by id
  pub subjects: store.Table<Text, Subject, store.InMemory, SubjectIndexes> = store.Table(),

  // The id of the subject that has each weekly period, by weekday, period and class id.
  pub timetable: store.Table<(Int, Period, Text), Text> = store.Table(),
  pub lost_days: store.Table<Text, LostDays, store.InMemory, LostDayIndexes> = store.Table(),
  pub counts: store.Table<Text, Count> = store.Table(),  // by subject id
  pub loans: store.Table<Text, Loan, store.InMemory, LoanIndexes> = store.Table(),

  // By loan id and author. Each is owned by its loan, and only access.note can look inside.
  pub notes: store.Table<(Text, Text), Private<Note>> = store.Table(),

  // The status that a teacher has yet to read about, by their id and the loan's.
  pub notices: store.Table<(Text, Text), Status> = store.Table(),
}

pub State is store.Tables

pub const database = saved_state.Database<State>.new()

// People sign in with an email address that they've shown is theirs. Their session is in a cookie.
pub const store_options: saved_state.Options = saved_state.Options {
  members: members.Options {
    token_transport: :cookie,
    names: :confirmed_emails,
    top_role: Role.principal.rank(),  // This lets a principal who leaves be removed by the next.
  },
}

pub State is saved_state.Stored {
  keeps_members = true
  keeps_jobs = true
  staff_role = Role.principal.rank()

  // Whatever a change was for, it ends by cancelling any loan that it has made impossible.
  fn add_to_change(before: State, edit after: State, edit tx: saved_state.Tx) {
    lending.cancel_impossible_loans(edit after, tx.now)
    notices.tell_teachers(before, edit after, edit tx)
  }

  // This runs after every change, and nothing is saved if a rule is broken. state.tests breaks each
  // of them on purpose.
  fn rules(before: State, after: State, edit tx: saved_state.Tx) {
    State {
      names,
      exam,
      bells,
      classes,
      subjects,
      timetable,
      lost_days,
      counts,
      loans,
      notes,
      notices: _,
    } = after

    is_principal = tx.role >= Role.principal.rank()

    only_own_name = names.all_changes(before.names, (id, _, _) => id == tx.user_id)
    tx.guard_rule("only the principal names someone else", only_own_name or is_principal)

    same_school = exam == before.exam
      and bells == before.bells
      and classes.all_changes(before.classes, (_, _, _) => false)
      and subjects.all_changes(before.subjects, (_, _, _) => false)
      and timetable.all_changes(before.timetable, (_, _, _) => false)
      and lost_days.all_changes(before.lost_days, (_, _, _) => false)
    tx.guard_rule("only the principal sets up the school", same_school or is_principal)

    only_own_counts = counts.all_changes(before.counts, (id, _, count) => {
      before.subjects.get(id)?.teacher_id == tx.user_id
        or (is_principal and count == projection.count_at(before, id, tx.now))
        or (count is none and not subjects.has(id))
    })

    tx.guard_rule("only its teacher says how many periods a subject needs", only_own_counts)

    all_stand = lending.all_loans_stand(after, tx.now)
    tx.guard_rule("no loan makes its lender late, or gives anyone two classes", all_stand)

    lent_by_owner = loans.all_changes(before.loans, (_, was, saved) => {
      loan_rules.is_lent_by_its_teacher(before, tx.user_id, was, saved)
    })

    tx.guard_rule("only a period's own teacher can lend it", lent_by_owner)

    asked_by_borrower = loans.all_changes(before.loans, (_, was, saved) => {
      loan_rules.is_asked_for_by_its_borrower(before, tx.user_id, was, saved)
    })

    tx.guard_rule("a teacher borrows only for their own subject", asked_by_borrower)

    same_terms =
      loans.all_changes(before.loans, (_, was, saved) => loan_rules.keeps_its_terms(was, saved))
    tx.guard_rule("a loan's period and teachers never change", same_terms)

    ended_by_party = loans.all_changes(before.loans, (_, _, saved) => {
      loan_rules.is_ended_by_its_teachers(tx.user_id, saved)
    })

    tx.guard_rule("nobody declines or gives back for someone else", ended_by_party)

    next = next_slot(bells, tx.now)
    in_time =
      loans.all_changes(before.loans, (_, _, saved) => loan_rules.is_still_to_come(next, saved))
    tx.guard_rule("a loan is fixed once its period has begun", in_time)

    own_notes = notes.all_changes(before.notes, (key, _, _) => key.1 == tx.user_id)
    tx.guard_rule("nobody writes a note in someone else's name", own_notes)
  }

  // These are about all the rows, so a new release also tests them before it starts.
  fn invariants(before: State, after: State, edit checks: saved_state.Checks) {
    checks.guard_rule("a subject has a class and a teacher", subjects_are_linked(before, after))
    checks.guard_rule("a weekly period has a bell and a subject", is_well_formed(after))
    checks.guard_rule("the timetable gives no teacher two classes", first_clash(after) is none)
  }
}

fn subjects_are_linked(before: State, after: State) -> Bool {
  State { names, classes, subjects, .. } = after
  subjects.all_new_values(before.subjects, it => it.class_id, id => classes.has(id))
    and subjects.all_new_values(before.subjects, it => it.teacher_id, id => names.has(id))
    and classes.all_changes(before.classes, (id, _, _) => {
      classes.has(id) or subjects.count_by(it => it.class, id) == 0
    })
    and names.all_changes(before.names, (id, _, _) => {
      names.has(id) or subjects.count_by(it => it.teacher, id) == 0
    })
}
