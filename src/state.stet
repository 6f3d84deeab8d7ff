// What the server saves, and the rules that every change has to follow.
import time { Date }
import server/members
import server/private_rows { Private }
import server/saved_state
import server/store
import ../share/loan_status { Status }
import ../share/lost_days { LostDays }
import ../share/names { ClassName, UserName }
import ../share/school_time { Bells, Period, Slot, today, usual_bells }
import ./cancellations
import ./changes
import ./clashes
import ./lending
import ./notices
import ./roles { Role }
import ./rows {
  BellChange, Count, Loan, LoanIndexes, LostDayIndexes, MakeUpDay, Note, Subject, SubjectIndexes,
}
import ./timetable { is_well_formed }

pub type State {
  // By user id. Teachers are shown these, and never each other's email addresses.
  pub names: store.Table<Text, UserName> = store.Table(),
  pub exam: Date? = none,  // The first day of the exams, which has no lessons.
  pub bells: Bells = usual_bells,
  pub last_bell_change: BellChange? = none,
  pub classes: store.Table<Text, ClassName> = store.Table(),  // by id
  pub subjects: store.Table<Text, Subject, store.InMemory, SubjectIndexes> = store.Table(),

  // The id of the subject that has each weekly period, by weekday, period and class id.
  pub timetable: store.Table<(Int, Period, Text), Text> = store.Table(),
  pub lost_days: store.Table<Text, LostDays, store.InMemory, LostDayIndexes> = store.Table(),
  pub make_up_days: store.Table<Date, MakeUpDay> = store.Table(),
  pub counts: store.Table<Text, Count> = store.Table(),  // by subject id
  pub loans: store.Table<Text, Loan, store.InMemory, LoanIndexes> = store.Table(),

  // By loan id and author. Each is owned by its loan, and only access.note can look inside.
  pub notes: store.Table<(Text, Text), Private<Note>> = store.Table(),

  // The status that a teacher has yet to read about, by their id and the loan's.
  pub notices: store.Table<(Text, Text), Status> = store.Table(),
}

pub State is store.Tables

// The first period that hasn't begun. One that began by earlier bells doesn't begin again.
pub fn State.next_slot(self, now: Moment) -> Slot {
  claim result >= school_time.next_slot(@bells, now)
  claim result == school_time.next_slot(@bells, now) or result == @last_bell_change?.next

  by_bells = school_time.next_slot(@bells, now)
  change = @last_bell_change else return by_bells

  // A change from the future was made while the clock was wrong, and mustn't stop all lending.
  if change.made_on <= today(now) { max(by_bells, change.next) } else { by_bells }
}

pub const database = saved_state.Database<State>.new()

// People sign in with an email address that they've shown is theirs. Their session is in a cookie.
pub const store_options: saved_state.Options = saved_state.Options {
  members: members.Options {
    token_transport: :cookie,
    names: :confirmed_emails,
    top_role: Role.principal.rank(),  // This lets a principal who leaves be removed by the next.
  },
}

pub State is saved_state.Stored {
  keeps_members = true
  keeps_jobs = true
  staff_role = Role.principal.rank()

  // Whatever a change was for, it ends by cancelling any loan that it has made impossible.
  fn add_to_change(before: State, edit after: State, edit tx: saved_state.Tx) {
    cancellations.cancel_impossible_loans(edit after, tx.now)
    notices.tell_teachers(before, edit after, edit tx)
  }

  // This runs after every change, and nothing is saved if a rule is broken. state.tests tries each
  // on a bad change. It's also proved that no mutation breaks those that say `keeps_rule`.
  fn rules(before: State, after: State, edit tx: saved_state.Tx) {
    setup = changes.setup_is_by_principal(before, after, tx)
    kept_setup = tx.keeps_rule("only the principal sets up the school", setup)
    proved require kept_setup

    names = changes.names_are_own(before, after, tx)
    kept_names = tx.keeps_rule("only the principal names someone else", names)
    proved require kept_names

    notes = changes.notes_are_own(before, after, tx)
    kept_notes = tx.keeps_rule("nobody writes a note in someone else's name", notes)
    proved require kept_notes

    lenders = changes.lenders_own_the_period(before, after, tx)
    kept_lenders = tx.keeps_rule("only a period's own teacher can lend it", lenders)
    proved require kept_lenders

    unlent = changes.periods_were_unlent(before, after)
    kept_unlent = tx.keeps_rule("a period that's lent isn't lent again", unlent)
    proved require kept_unlent

    borrowers = changes.borrowers_ask_for_themselves(before, after, tx)
    kept_borrowers = tx.keeps_rule("a teacher borrows only for their own subject", borrowers)
    proved require kept_borrowers

    enabled = changes.new_loans_have_no_disabled_teacher(before, after, tx)
    kept_enabled = tx.keeps_rule("nothing is asked of a disabled teacher, or lent to one", enabled)
    proved require kept_enabled

    terms = changes.loans_keep_their_terms(before, after)
    kept_terms = tx.keeps_rule("a loan's period and teachers never change", terms)
    proved require kept_terms

    endings = changes.loans_are_ended_by_their_teachers(before, after, tx)
    kept_endings = tx.keeps_rule("nobody declines or gives back for someone else", endings)
    proved require kept_endings

    forward = changes.loans_only_move_on(before, after, tx)
    kept_forward = tx.keeps_rule("a loan never goes back a step", forward)
    proved require kept_forward

    counts = changes.counts_are_own(before, after, tx)
    kept_counts = tx.keeps_rule("only its teacher says how many periods a subject needs", counts)
    proved require kept_counts

    one_term = changes.counts_end_with_their_term(before, after, tx)
    kept_one_term = tx.keeps_rule("a count is only for exams that are still to come", one_term)
    proved require kept_one_term

    taught = changes.what_was_taught_is_kept(before, after, tx)
    kept_taught = tx.keeps_rule("a new timetable or exam date doesn't alter the past", taught)
    proved require kept_taught

    stays_begun = after.next_slot(tx.now) >= before.next_slot(tx.now)
    kept_begun = tx.keeps_rule("a period that has begun stays begun", stays_begun)
    proved require kept_begun

    not_early = changes.periods_wait_for_their_bells(before, after, tx)
    kept_not_early = tx.keeps_rule("no period begins before its bell", not_early)
    proved require kept_not_early

    in_time = changes.loans_are_still_to_come(before, after, tx)
    kept_in_time = tx.keeps_rule("a loan is fixed once its period has begun", in_time)
    proved require kept_in_time

    whole = changes.bundles_are_answered_whole(before, after, tx)
    kept_whole = tx.keeps_rule("a bundle is answered all at once", whole)
    proved require kept_whole

    ahead = changes.make_up_days_are_still_to_come(before, after, tx)
    kept_ahead = tx.keeps_rule("a make-up day is fixed once its date has come", ahead)
    proved require kept_ahead

    had_to = changes.cancellations_are_needed(before, after, tx)
    tx.guard_rule("a loan is only cancelled if it can't stand", had_to)

    apart = changes.make_up_days_have_no_new_clash(before, after, tx)
    tx.guard_rule("a make-up day gives no teacher two classes", apart)

    no_clash = changes.reopened_days_have_no_clash(before, after, tx)
    tx.guard_rule("removing lost days gives nobody two classes in the past", no_clash)

    // guarantees.stet proves that this test is enough.
    all_stand = lending.all_loans_stand(after, tx.now)
    tx.guard_rule("no loan makes its lender late, or gives anyone two classes", all_stand)
  }

  // These are about all the rows, so a new release also tests them before it starts.
  fn invariants(before: State, after: State, edit checks: saved_state.Checks) {
    checks.guard_rule("a subject has a class and a teacher", subjects_are_linked(before, after))
    checks.guard_rule("a weekly period has a bell and a subject", is_well_formed(after))
    no_clash = clashes.in_weekly_timetable(after) is none
    checks.guard_rule("the timetable gives no teacher two classes", no_clash)
  }
}

fn subjects_are_linked(before: State, after: State) -> Bool {
  State { names, classes, subjects, .. } = after
  subjects.all_new_values(before.subjects, it => it.class_id, id => classes.has(id))
    and subjects.all_new_values(before.subjects, it => it.teacher_id, id => names.has(id))
    and classes.all_changes(before.classes, (id, _, _) => {
      classes.has(id) or subjects.count_by(it => it.class, id) == 0
    })
    and names.all_changes(before.names, (id, _, _) => {
      names.has(id) or subjects.count_by(it => it.teacher, id) == 0
    })
}
