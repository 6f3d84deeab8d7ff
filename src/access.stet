// Who may see and do what. Exports get their rows from these functions, and don't test the user
// themselves. One that's only for the principal says so by taking `Staff`.
import calls
import server/backend { User }
import ../share/names { ClassName }
import ./account
import ./roles
import ./rows { Subject }
import ./state { State }

pub fn is_principal(user: User) -> Bool { roles.with_rank(user.role) is :principal }

// Every teacher may see every class.
pub fn class_name(db: State, id: Str) -> ClassName {
  db.classes.get(id) else fail calls.not_found("That class has been removed.")
}

// Every teacher may see every subject.
pub fn subject(db: State, id: Str) -> Subject {
  db.subjects.get(id) else fail calls.not_found("That subject has been removed.")
}

// Only a subject's teacher may keep its count.
pub fn own_subject(db: State, user: User, id: Str) -> Subject {
  found = subject(db, id)
  if found.teacher_id != user.id {
    teacher = account.name_of(db, found.teacher_id)
    fail calls.forbidden("{found.name} in {class_name(db, found.class_id)} is taught by {teacher}.")
  }

  found
}
