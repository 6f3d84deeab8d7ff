// Who may see and do what. Exports get their rows from these functions, and don't test the user
// themselves. One that's only for the principal says so by taking `Staff`.
import calls
import server/backend { User }
import ../share/names { ClassName }
import ./roles
import ./rows { Subject }
import ./state { State }

pub fn is_principal(user: User) -> Bool { roles.with_rank(user.role) is :principal }

// Every teacher may see every class.
pub fn class_name(db: State, id: Str) -> ClassName {
  db.classes.get(id) else fail calls.not_found("That class has been removed.")
}

// Every teacher may see every subject.
pub fn subject(db: State, id: Str) -> Subject {
  db.subjects.get(id) else fail calls.not_found("That subject has been removed.")
}
