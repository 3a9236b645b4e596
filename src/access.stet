// Who may see and do what. An export for stewards takes `Staff`, and the others ask here.
import calls
import server/backend { Staff, User }
import ./roles { Role }

pub fn is_at_least(user: User, role: Role) -> Bool { user.role >= role.rank() }

pub fn check_member(user: User) {
  if not is_at_least(user, :member) {
    fail calls.forbidden("A steward hasn't let you in yet.").with_code("newcomer")
  }
}

pub fn check_may_give_roles(staff: Staff) {
  if staff.role < Role.admin.rank() { fail calls.forbidden("Only an admin can give out roles.") }
}
