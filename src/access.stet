// Who may see and do what. Queries and mutations get their rows from these functions, and don't
// test the user themselves.
import calls
import server/backend { User }
import ./roles

pub fn check_ranger(user: User) {
  if not roles.is_ranger(user.role) { fail calls.forbidden("Only a ranger can do that.") }
}
