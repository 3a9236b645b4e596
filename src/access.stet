// Who may see and do what. An export for stewards takes `Staff`, and the others ask here.
import calls
import server/backend { Staff, User }
import server/private_rows { Private }
import ./roles { Role }
import ./state { Absence, State }
import ./turns { Ranking }

pub fn is_at_least(user: User, role: Role) -> Bool { user.role >= role.rank() }

pub fn check_member(user: User) {
  if not is_at_least(user, :member) {
    fail calls.forbidden("A steward hasn't let you in yet.").with_code("newcomer")
  }
}

pub fn check_may_give_roles(staff: Staff) {
  if staff.role < Role.admin.rank() { fail calls.forbidden("Only an admin can give out roles.") }
}

pub fn own_ranking(db: State, user: User) -> Ranking {
  check_member(user)
  read_own(user, db.rankings.get(user.id))
}

// Gives an empty ranking for one that's missing, or someone else's.
pub fn read_own(user: User, stored: Private<Ranking>?) -> Ranking {
  claim (result.crop_ids.is_empty() and result.limits.is_empty()) or stored?.owner == user.id

  stored?.read(private_rows.read_as(user.id)) else Ranking {}
}

pub fn own_absence(db: State, user: User, week_id: Str) -> Absence? {
  stored = try db.absences.get((week_id, user.id))
  copy try stored.read(private_rows.read_as(user.id))
}

// A division has to read everyone's ranking, though a steward is shown only what comes of it.
pub fn ranking_to_divide_by(db: State, _: Staff, member_id: Str) -> Ranking {
  db.rankings.get(member_id)?.read(private_rows.read_as(member_id)) else Ranking {}
}
