// What the server saves, and the rules that every change has to follow.
import time { Date }
import server/members
import server/saved_state
import server/store
import ../share/names { ClassName, UserName }
import ../share/school_time { Bells, usual_bells }
import ./roles { Role }

pub type State {
  // By user id. Teachers are shown these, and never each other's email addresses.
  pub names: store.Table<Text, UserName> = store.Table(),
  pub exam: Date? = none,  // The first day of the exams, which has no lessons.
  pub bells: Bells = usual_bells,
  pub classes: store.Table<Text, ClassName> = store.Table(),  // by id
}

pub State is store.Tables

pub const database = saved_state.Database<State>.new()

// People sign in with an email address that they've shown is theirs. Their session is in a cookie.
pub const store_options: saved_state.Options = saved_state.Options {
  members: members.Options {
    token_transport: :cookie,
    names: :confirmed_emails,
    top_role: Role.principal.rank(),  // This lets a principal who leaves be removed by the next.
  },
}

pub State is saved_state.Stored {
  keeps_members = true
  keeps_jobs = true
  staff_role = Role.principal.rank()

  // This runs after every change, and nothing is saved if a rule is broken. state.tests breaks each
  // of them on purpose.
  fn rules(before: State, after: State, edit tx: saved_state.Tx) {
    State { names, exam, bells, classes } = after
    is_principal = tx.role >= Role.principal.rank()

    only_own_name = names.all_changes(before.names, (id, _, _) => id == tx.user_id)
    tx.guard_rule("only the principal names someone else", only_own_name or is_principal)

    same_school = exam == before.exam
      and bells == before.bells
      and classes.all_changes(before.classes, (_, _, _) => false)
    tx.guard_rule("only the principal sets up the school", same_school or is_principal)
  }
}
