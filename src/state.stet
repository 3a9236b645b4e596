// What the server saves, and the rules that it follows. Rows are held in memory, and each change is
// synced to a log on disk before the reply is sent.
import time
import server/members
import server/private_rows { Private }
import server/saved_state
import server/store
import ../share/produce { CropName, Picture, Quantity, Unit }
import ./roles { Role }
import ./rules
import ./standings { DividedWeek, History, Standing }
import ./turns { Ranking }

// A form shows the message that follows each `where`.
pub type UserName = Text
  where not it.is_blank() and it.char_count() <= 100, "Enter a name of up to 100 characters."

pub type Note = Text where it.char_count() <= 300, "Keep the note to 300 characters."

// When someone first became a member. Whoever is invited is one as soon as they join.
pub type Admission = on_joining | not_yet | at(Moment)

// `takes_part` is false for a newcomer, and for someone who has left.
pub data Gardener {
  name: UserName,
  joined: Moment,
  takes_part: Bool,
  admitted: Admission = :on_joining,
}

pub fn Gardener.was_admitted_by(self, moment: Moment) -> Bool {
  match @admitted {
    :on_joining => @joined <= moment
    :not_yet => false
    :at(let_in) => let_in <= moment
  }
}

pub data Crop { name: CropName, unit: Unit, picture: Picture }

// Marks the latest change to a count, an answer or a basket's mark. `revision` counts the changes,
// so even one that leaves the same value shows. `screen` is where a steward entered it, and is none
// for a member's own answer. A screen's entries arrive in order, so one may replace another without
// having seen it.
pub data Stamp { revision: Int = 0, screen: Int? = none }

pub fn Stamp.next(self, screen: Int?) -> Stamp { Stamp { revision: @revision + 1, screen } }

// `given_by` is the id of the member, or of the steward who answered for them. `day` is the pickup
// day that it was given for.
pub data Answer { is_coming: Bool, given_by: Text, day: time.Date, stamp: Stamp = Stamp {} }

// The week that's being gathered, until a steward confirms its division or cancels it.
pub data OpenWeek {
  id: Text,
  day: time.Date,
  note: Note,
  starts_season: Bool = false,
  picked: Map<Text, Quantity> = Map(),     // by crop id
  answers: Map<Text, Answer> = Map(),      // each member's latest, by account id
  count_stamps: Map<Text, Stamp> = Map(),  // by crop id, even if the count has been cleared
}

pub fn OpenWeek.count_stamp(self, crop_id: Str) -> Stamp {
  @count_stamps.get(crop_id) else Stamp {}
}

pub fn OpenWeek.answer_stamp(self, member_id: Str) -> Stamp {
  @answers.get(member_id)?.stamp else Stamp {}
}

pub OpenWeek is store.Row {
  version = 2

  fn upgrade(take old: OpenWeekV1) -> OpenWeek {
    OpenWeekV1 { id, day, note, starts_season, picked, answers } = old
    var week = OpenWeek { id, day, note, starts_season, picked }
    for member_id, answer in answers {
      week.answers[member_id] = Answer {
        is_coming: answer.is_coming,
        given_by: answer.given_by,
        day,
      }
    }

    week
  }
}

// The open week as it was saved before answers had a day.
data OpenWeekV1 {
  id: Text,
  day: time.Date,
  note: Note,
  starts_season: Bool = false,
  picked: Map<Text, Quantity> = Map(),
  answers: Map<Text, AnswerV1> = Map(),
}

pub OpenWeekV1 is store.Row

data AnswerV1 { is_coming: Bool, given_by: Text }

// An answer counts only while the pickup is on the day that it was given for.
pub fn OpenWeek.answer_of(self, member_id: Str) -> Answer? {
  answer = try @answers.get(member_id)
  if answer.day == @day { answer } else { none }
}

// Someone who hasn't answered counts as away.
pub fn OpenWeek.is_coming(self, member_id: Str) -> Bool {
  // The rules and the code both call this, so no other claim would notice a mistake in it.
  claim result
    == (@answers.get(member_id) is some(answer) and answer.is_coming and answer.day == @day)

  @answer_of(member_id)?.is_coming else false
}

// Why a member had no basket in a confirmed week.
pub type Absence = said_away | marked_away(steward_id: Text) | no_answer

// A mark that's been taken off keeps its row, for the sake of its stamp.
pub data BasketMark { is_uncollected: Bool = false, stamp: Stamp = Stamp {} }

// By week id and account id. They're kept apart from the divisions, which never change.
pub type BasketMarks = store.Table<(Text, Text), BasketMark>

pub type State {
  pub gardeners: store.Table<Text, Gardener> = store.Table(),         // by account id
  pub crops: store.Table<Text, Crop> = store.Table(),                 // by id
  pub rankings: store.Table<Text, Private<Ranking>> = store.Table(),  // by account id
  pub open_week: OpenWeek? = none,
  pub divided: store.Table<Text, DividedWeek> = store.Table(),  // by week id, so oldest first

  // Each ranking as it was when a week was confirmed, by week id and account id.
  pub rankings_used: store.Table<(Text, Text), Private<Ranking>> = store.Table(),

  // By week id and account id. Someone who wasn't taking part has none, and nor do the weeks that
  // were confirmed before these were kept.
  pub absences: store.Table<(Text, Text), Private<Absence>> = store.Table(),

  pub basket_marks: BasketMarks = store.Table(),
}

pub State is store.Tables

pub fn State.basket_mark(self, week_id: Str, member_id: Str) -> BasketMark {
  @basket_marks.get((week_id, member_id)) else BasketMark {}
}

pub fn State.history(self) -> History {
  claim identical(result.weeks, @divided.entries()) and identical(result.marks, @basket_marks)

  History { weeks: @divided.all().to_list(), marks: copy @basket_marks }
}

// The season that the next division belongs to. A new one begins with the open week that's marked
// so, and can be taken back until that week is confirmed.
pub fn State.season(self) -> Int {
  // The rules call this too.
  spec weeks = @divided.entries()
  spec is_marked = @open_week is some(week) and week.starts_season
  claim if weeks.last() is some((_, last)) {
    result - last.season == (if is_marked { 1 } else { 0 })
  } else {
    result == 1
  }

  last_id = @divided.all().keys().last() else return 1
  prove weeks.last() is some(entry) and entry.0 == last_id
  latest = @divided.read(last_id, week => week.season) else never
  if @open_week?.starts_season == true { latest + 1 } else { latest }
}

// How everyone who takes part stands for the next division.
pub fn State.standings(self) -> List<Standing> {
  claim result.all_distinct(standing => standing.member_id)
  claim every standing in result { @has_standing(standing) }
  claim every entry in @gardeners.entries() {
    (id, gardener) = entry
    if gardener.takes_part {
      any standing in result { standing.member_id == id }
    }
  }

  (history, season) = (@history(), @season())
  taking_part = @gardeners.all().to_list().filter(((_, gardener)) => gardener.takes_part)
  taking_part.map(((id, gardener)) => standings.standing_of(id, gardener.joined, history, season))
}

// Whether this is how someone who takes part really stands.
pub spec fn State.has_standing(self, standing: Standing) -> Bool {
  id = standing.member_id
  @gardeners.row(id) is some(gardener)
    and gardener.takes_part
    and standing.misses == standings.misses_of(id, @history(), @season())
    and standing == standings.standing_of(id, gardener.joined, @history(), @season())
}

pub spec fn State.may_start_before(self, first_id: Str, second_id: Str) -> Bool {
  opaque

  any first: Standing {
    first.member_id == first_id and @has_standing(first) and any second: Standing {
      second.member_id == second_id
        and @has_standing(second)
        and standings.may_start_before(first, second)
    }
  }
}

pub const database = saved_state.Database<State>.new()

// Users sign in with an email address that they've shown is theirs. Their session is in a cookie.
pub const store_options: saved_state.Options = saved_state.Options {
  members: members.Options {
    token_transport: :cookie,
    names: :confirmed_emails,
    // So that an admin who leaves can be removed by another.
    top_role: Role.admin.rank(),
  },
}

pub State is saved_state.Stored {
  keeps_members = true
  keeps_jobs = true
  staff_role = Role.steward.rank()  // The lowest rank for an export that takes `Staff`.

  // These hold of all the rows. A start tests older data as a change from an empty State.
  fn invariants(before: State, after: State, edit checks: saved_state.Checks) {
    crops_exist = rules.has_counted_crops(after) or not rules.has_counted_crops(before)
    kept_crops_exist = checks.keeps_rule("a crop that's been counted exists", crops_exist)
    proved require kept_crops_exist

    // `tx.new_id` promises this, even if the clock goes back, but a proof doesn't know that.
    is_last = rules.has_open_week_last(after)
    checks.guard_rule("the open week comes after every confirmed one", is_last)
  }

  // This runs after every change, whichever mutation, job or sign-up made it. If a rule is broken,
  // nothing is saved. `stet prove` shows that no change can break one.
  fn rules(before: State, after: State, edit tx: saved_state.Tx) {
    State {
      gardeners,
      crops,
      rankings,
      open_week,
      divided,
      rankings_used,
      absences,
      basket_marks,
    } = after

    is_steward = tx.role >= Role.steward.rank()

    only_own_name = gardeners.all_changes(before.gardeners, (id, was, now) => {
      id == tx.user_id and now?.takes_part == (was?.takes_part else false)
    })

    kept_gardeners = tx.keeps_rule("only a steward can let someone in", is_steward or only_own_name)
    proved require kept_gardeners

    // It breaks ties in the starting order.
    same_joining = gardeners.all_changes(
      before.gardeners,
      (_, was, now) => now?.joined == (was?.joined else tx.now),
    )
    kept_joining = tx.keeps_rule("everyone keeps the time when they joined", same_joining)
    proved require kept_joining

    same_crops = crops.all_changes(before.crops, (_, _, _) => false)
    kept_crops = tx.keeps_rule("only a steward can change the crops", is_steward or same_crops)
    proved require kept_crops

    same_units = rules.keeps_counted_units(before, after)
    kept_units = tx.keeps_rule("a crop that's been counted keeps its unit", same_units)
    proved require kept_units

    only_own_answer = rules.differs_only_in_answer(before.open_week, open_week, tx.user_id)
    kept_week = tx.keeps_rule(
      "a member changes nothing of the week but their answer",
      is_steward or only_own_answer,
    )
    proved require kept_week

    are_signed = rules.signs_new_answers(before.open_week, open_week, tx.user_id)
    kept_are_signed = tx.keeps_rule("an answer says who gave it", are_signed)
    proved require kept_are_signed

    are_dated = rules.dates_new_answers(before.open_week, open_week)
    kept_are_dated = tx.keeps_rule("an answer says which day it was given for", are_dated)
    proved require kept_are_dated

    answers_stay = rules.keeps_answers_with_their_week(before.open_week, open_week)
    kept_answers = tx.keeps_rule("an answer lasts just as long as its week", answers_stay)
    proved require kept_answers

    are_revised = rules.revises_what_changes(before.open_week, open_week)
    kept_are_revised =
      tx.keeps_rule("a count or an answer that changes gets a new revision", are_revised)
    proved require kept_are_revised

    only_own_ranking =
      rankings.all_changes(before.rankings, (id, _, now) => id == tx.user_id and now?.owner == id)
    kept_rankings = tx.keeps_rule("only I can change my ranking", only_own_ranking)
    proved require kept_rankings

    is_final = divided.all_old_rows(before.divided, _ => false)
      and rankings_used.all_old_rows(before.rankings_used, _ => false)
      and absences.all_old_rows(before.absences, _ => false)
    kept_is_final = tx.keeps_rule("a confirmed division never changes", is_final)
    proved require kept_is_final

    same_divisions = divided.all_changes(before.divided, (_, _, _) => false)
    kept_divisions =
      tx.keeps_rule("only a steward can confirm a division", is_steward or same_divisions)
    proved require kept_divisions

    is_closed = rules.closes_the_open_week(before, after)
    kept_is_closed = tx.keeps_rule("only the open week is confirmed, which closes it", is_closed)
    proved require kept_is_closed

    is_last = rules.confirms_in_order(before, after)
    tx.guard_rule("weeks count in the order that they were confirmed", is_last)
    if not tx.skips_proof {
      // `invariants` guards the condition.
      proved require if rules.open_week_is_newest(before) { is_last }
    }

    in_season =
      divided.all_new_values(before.divided, week => week.season, it => it == before.season())
    kept_in_season =
      tx.keeps_rule("a season lasts until a week is marked to start the next", in_season)
    proved require kept_in_season

    within_harvest = divided.all_new_values(
      before.divided,
      week => week.division,
      it => rules.hands_out_only_what_was_picked(before, it),
    )
    kept_within_harvest =
      tx.keeps_rule("no crop is handed out beyond what was picked", within_harvest)
    proved require kept_within_harvest

    is_whole = divided.all_new_values(
      before.divided,
      week => week.division,
      it => rules.has_whole_harvest(before, it),
    )
    kept_is_whole = tx.keeps_rule("every crop that was picked is divided", is_whole)
    proved require kept_is_whole

    all_came = divided.all_new_values(
      before.divided,
      week => week.division,
      it => rules.has_only_those_who_came(before, it),
    )
    kept_all_came = tx.keeps_rule("someone who is away gets no basket and no miss", all_came)
    proved require kept_all_came

    once_each = divided.all_new_values(
      before.divided,
      week => week.division,
      it => rules.has_only_members_once_each(before, it),
    )
    kept_once_each = tx.keeps_rule("only a member has a place, and just one", once_each)
    proved require kept_once_each

    none_left_out = divided.all_new_values(
      before.divided,
      week => week.division,
      it => rules.leaves_nobody_out(before, it),
    )
    kept_none_left_out = tx.keeps_rule("every member who is coming takes turns", none_left_out)
    proved require kept_none_left_out

    in_order = divided.all_new_values(
      before.divided,
      week => week.division,
      it => rules.starts_with_most_misses(before, it),
    )
    kept_in_order = tx.keeps_rule("members with more misses start earlier", in_order)
    proved require kept_in_order

    ties_in_turn = divided.all_new_values(
      before.divided,
      week => week.division,
      it => rules.breaks_ties_in_turn(before, it),
    )
    kept_ties = tx.keeps_rule("a tie goes to whoever started later, or joined first", ties_in_turn)
    proved require kept_ties

    took_turns = divided.all_new_values(
      before.divided,
      week => week.division,
      it => rules.follows_the_rankings(before, it),
    )
    kept_took_turns = tx.keeps_rule("baskets and misses come from taking turns", took_turns)
    proved require kept_took_turns

    has_rankings = rules.keeps_each_ranking_used(before, after)
    kept_has_rankings = tx.keeps_rule("each share is saved with a ranking", has_rankings)
    proved require kept_has_rankings

    as_used = rules.keeps_no_other_ranking(before, after)
    kept_as_used = tx.keeps_rule("a week's rankings are those that it was divided by", as_used)
    proved require kept_as_used

    has_reasons = rules.explains_each_absence(before, after)
    kept_has_reasons = tx.keeps_rule("each member with no basket is given a reason", has_reasons)
    proved require kept_has_reasons

    are_true = rules.gives_only_true_reasons(before, after)
    kept_are_true = tx.keeps_rule("a reason is what was so when its week was confirmed", are_true)
    proved require kept_are_true

    same_marks = basket_marks.all_changes(before.basket_marks, (_, _, _) => false)
    kept_marks =
      tx.keeps_rule("only a steward can put a mark on or take one off", is_steward or same_marks)
    proved require kept_marks

    on_baskets = rules.marks_only_confirmed_baskets(before, after)
    kept_on_baskets = tx.keeps_rule("only a basket in a confirmed week is marked", on_baskets)
    proved require kept_on_baskets

    marks_revised = basket_marks.all_changes(before.basket_marks, (_, was, now) => {
      now is some(mark) and mark.stamp.revision > (was?.stamp.revision else 0)
    })

    kept_marks_revised = tx.keeps_rule("a mark that changes gets a new revision", marks_revised)
    proved require kept_marks_revised
  }
}
