// What the server saves, and the rules that it follows. Rows are held in memory, and each change is
// synced to a log on disk before the reply is sent.
import time
import server/members
import server/private_rows { Private }
import server/saved_state
import server/store
import ../share/produce { CropName, Picture, Quantity, Unit }
import ./roles { Role }
import ./standings { DividedWeek, Standing }

// A form shows the message that follows each `where`.
pub type UserName = Text
  where not it.is_blank() and it.char_count() <= 100, "Enter a name of up to 100 characters."

pub type Note = Text where it.char_count() <= 300, "Keep the note to 300 characters."

// `takes_part` is false for a newcomer, and for someone who has left.
pub data Gardener { name: UserName, joined: Moment, takes_part: Bool }

pub data Crop { name: CropName, unit: Unit, picture: Picture }

// Best first. It may have the id of a crop that has been removed since.
pub data Ranking { crop_ids: List<Text> }

// `given_by` is the id of the member, or of the steward who answered for them.
pub data Answer { is_coming: Bool, given_by: Text }

// The week that's being gathered, until a steward confirms its division or cancels it.
pub data OpenWeek {
  id: Text,
  day: time.Date,
  note: Note,
  picked: Map<Text, Quantity> = Map(),  // by crop id
  answers: Map<Text, Answer> = Map(),   // by account id
}

// Someone who hasn't answered counts as away.
pub fn OpenWeek.is_coming(self, member_id: Str) -> Bool {
  @answers.get(member_id)?.is_coming else false
}

pub type State {
  pub gardeners: store.Table<Text, Gardener> = store.Table(),         // by account id
  pub crops: store.Table<Text, Crop> = store.Table(),                 // by id
  pub rankings: store.Table<Text, Private<Ranking>> = store.Table(),  // by account id
  pub open_week: OpenWeek? = none,
  pub divided: store.Table<Text, DividedWeek> = store.Table(),  // by week id, so oldest first
}

pub State is store.Tables

pub fn State.history(self) -> List<DividedWeek> { @divided.all().values() }

// The season that the next division belongs to.
pub fn State.season(self) -> Int { @history().last()?.season else 1 }

// Everyone who takes part, in the order that they'd start if they all came to the next division.
pub fn State.starting_order(self) -> List<Standing> {
  (history, season) = (@history(), @season())
  taking_part = @gardeners.all().to_list().filter(((_, gardener)) => gardener.takes_part)
  standings.starting_order(
    taking_part.map(((id, gardener)) => standings.standing_of(id, gardener.joined, history, season))
  )
}

pub const database = saved_state.Database<State>.new()

// Users sign in with an email address that they've shown is theirs. Their session is in a cookie.
pub const store_options: saved_state.Options = saved_state.Options {
  members: members.Options {
    token_transport: :cookie,
    names: :confirmed_emails,
    // So that an admin who leaves can be removed by another. Any admin can then demote or disable
    // the rest, so say that in your README.
    top_role: Role.admin.rank(),
  },
}

pub State is saved_state.Stored {
  keeps_members = true
  keeps_jobs = true
  staff_role = Role.steward.rank()  // The lowest rank for an export that takes `Staff`.

  // This runs after every change, whichever mutation, job or sign-up made it. If a rule is broken,
  // nothing is saved.
  fn rules(before: State, after: State, edit tx: saved_state.Tx) {
    State { gardeners, crops, rankings, open_week, divided } = after
    is_steward = tx.role >= Role.steward.rank()

    only_own_name = gardeners.all_changes(before.gardeners, (id, was, now) => {
      id == tx.user_id and now?.takes_part == (was?.takes_part else false)
    })

    tx.guard_rule("only a steward can let someone in", is_steward or only_own_name)

    same_crops = crops.all_changes(before.crops, (_, _, _) => false)
    tx.guard_rule("only a steward can change the crops", is_steward or same_crops)

    only_own_answer = differs_only_in_answer(before.open_week, open_week, tx.user_id)
    tx.guard_rule(
      "a member changes nothing of the week but their answer",
      is_steward or only_own_answer,
    )

    only_own_ranking =
      rankings.all_changes(before.rankings, (id, _, now) => id == tx.user_id and now?.owner == id)
    tx.guard_rule("only I can change my ranking", only_own_ranking)

    is_final = divided.all_old_rows(before.divided, _ => false)
    tx.guard_rule("a confirmed division never changes", is_final)
  }
}

fn differs_only_in_answer(before: OpenWeek?, after: OpenWeek?, member_id: Str) -> Bool {
  was = before else return after is none
  now = after else return false
  now == OpenWeek { ..was, answers: now.answers }
    and now.answers.all((id, answer) => id == member_id or was.answers.get(id) == answer)
    and was.answers.all((id, _) => now.answers.has(id))
}
