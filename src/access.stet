// Who may see and do what. Queries and mutations get their rows from these functions, and don't
// test the user themselves.
import calls
import server/backend { User }
import ./roles
import ./state { Spring, State }

pub fn check_ranger(user: User) {
  if not roles.is_ranger(user.role) { fail calls.forbidden("Only a ranger can do that.") }
}

// ## Springs

pub fn spring(db: State, id: Str) -> Spring {
  db.springs.get(id) else fail calls.not_found("There's no such spring.")
}

pub fn spring_to_change(db: State, user: User, id: Str) -> Spring {
  check_ranger(user)
  spring(db, id)
}
