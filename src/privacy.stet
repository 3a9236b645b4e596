// Proves that what someone is shown doesn't depend on anyone else's ranking or reason for having no
// basket, and that a newcomer is shown nothing of the garden. Nothing calls this code.
import server/backend { Staff, User }
import server/private_rows { Private }
import ./account
import ./baskets
import ./crops
import ./rankings
import ./record
import ./roles { Role }
import ./state { Absence, State }
import ./this_week
import ./turns { Ranking }
import ./weeks

pub data Secret { member_id: Text, row: SecretRow }

pub type SecretRow =
  | ranking(Private<Ranking>)
  | ranking_used(week_id: Text, Private<Ranking>)
  | absence(week_id: Text, Private<Absence>)

// Add a case for each new query. Two are left to src/access.tests: `dividing.preview`, which has to
// show what comes of the rankings, and `people.list`, which isn't given the State.
pub type Query =
  | me
  | my_ranking
  | crop_list(Staff)
  | open_week
  | plan(Staff)
  | roll_call(Staff)
  | latest_baskets
  | recent_baskets
  | baskets_of(week_id: Text)
  | season(number: Int?)

pub fn secret_changes_no_reply(
  db: State,
  user: User,
  query: Query,
  secret: Secret,
) -> ProofOnly<Bool> fails nothing {
  claim result

  if secret.member_id == user.id { return proof_only(true) }
  other = with_secret(copy db, secret)
  match query {
    :me => agree(db, other, it => account.me(user, it))
    :my_ranking => agree(db, other, it => rankings.mine(user, it))
    :crop_list(staff) => agree(db, other, it => crops.list(staff, it))
    :open_week => agree(db, other, it => this_week.get(user, it))
    :plan(staff) => agree(db, other, it => weeks.plan(staff, it))
    :roll_call(staff) => agree(db, other, it => this_week.roll_call(staff, it))
    :latest_baskets => agree(db, other, it => baskets.latest(user, it))
    :recent_baskets => agree(db, other, it => baskets.recent(user, it))
    :baskets_of(id) => agree(db, other, it => baskets.of_week(user, it, id))
    :season(number) => agree(db, other, it => record.of_season(user, it, number))
  }
}

pub fn newcomer_is_refused(db: State, user: User, query: Query) -> Bool fails nothing {
  claim result

  if user.role != Role.newcomer.rank() { return true }
  match query {
    :me => true                                       // This is their own name.
    :crop_list(_) | :plan(_) | :roll_call(_) => true  // The server makes no Staff for them.
    :my_ranking => reply_to(it => rankings.mine(user, it), db) is :refused(_)
    :open_week => reply_to(it => this_week.get(user, it), db) is :refused(_)
    :latest_baskets => reply_to(it => baskets.latest(user, it), db) is :refused(_)
    :recent_baskets => reply_to(it => baskets.recent(user, it), db) is :refused(_)
    :baskets_of(id) => reply_to(it => baskets.of_week(user, it, id), db) is :refused(_)
    :season(number) => reply_to(it => record.of_season(user, it, number), db) is :refused(_)
  }
}

fn with_secret(take db: State, secret: Secret) -> State {
  match secret.row {
    :ranking(row) => db.rankings.put(secret.member_id, row)
    :ranking_used(week_id, row) => db.rankings_used.put((week_id, secret.member_id), row)
    :absence(week_id, row) => db.absences.put((week_id, secret.member_id), row)
  }

  db
}

// A refusal could give a secret away too.
type Reply<T, E> = sent(T) | refused(E)

fn agree<T, E>(one: State, other: State, ask: fn(State) -> T fails E) -> ProofOnly<Bool> {
  (first, second) = (reply_to(ask, one), reply_to(ask, other))
  proof_only(identical(first, second))
}

fn reply_to<T, E>(ask: fn(State) -> T fails E, db: State) -> Reply<T, E> {
  :sent(ask(db) catch refusal { return :refused(refusal) })
}
