// What the longer rules in `State.rules` test.
import server/private_rows { Private }
import ./division { Division, Taker }
import ./standings
import ./state { Absence, Crop, OpenWeek, State }
import ./turns { Ranking }

pub fn differs_only_in_answer(before: OpenWeek?, after: OpenWeek?, member_id: Str) -> Bool {
  was = before else return after is none
  now = after else return false
  now == OpenWeek { ..was, answers: now.answers }
    and now.answers.all((id, answer) => id == member_id or was.answers.get(id) == answer)
    and was.answers.all((id, _) => now.answers.has(id))
}

pub fn signs_new_answers(before: OpenWeek?, after: OpenWeek?, user_id: Str) -> Bool {
  now = after else return true
  now.answers.all((id, answer) => answer.given_by == user_id or before?.answers.get(id) == answer)
}

// So moving the day can't take anyone's answer along with it.
pub fn dates_new_answers(before: OpenWeek?, after: OpenWeek?) -> Bool {
  now = after else return true
  now.answers.all((id, answer) => before?.day == answer.day or before?.answers.get(id) == answer)
}

// A lost answer would cost someone their basket, and one that's carried over could give them a miss
// for a week when they were away.
pub fn keeps_answers_with_their_week(before: OpenWeek?, after: OpenWeek?) -> Bool {
  now = after else return true
  if before is some(was) and was.id == now.id {
    was.answers.all((id, _) => now.answers.has(id))
  } else {
    now.answers.is_empty()
  }
}

// Otherwise a steward's entry could overwrite a change without noticing it.
pub fn revises_what_changes(before: OpenWeek?, after: OpenWeek?) -> Bool {
  was = before else return true
  now = after else return true
  was.id != now.id
    or (now.answers.all(
      (id, answer) => was.answers.get(id) == answer
        or answer.stamp.revision > was.answer_stamp(id).revision
    )
      and was.picked.all((id, _) => revises_count(was, now, id))
      and now.picked.all((id, _) => revises_count(was, now, id))
      and was.count_stamps.all((id, _) => revises_count(was, now, id)))
}

fn revises_count(was: OpenWeek, now: OpenWeek, crop_id: Str) -> Bool {
  (old_stamp, stamp) = (was.count_stamp(crop_id), now.count_stamp(crop_id))
  stamp.revision > old_stamp.revision
    or (stamp == old_stamp and now.picked.get(crop_id) == was.picked.get(crop_id))
}

pub fn has_counted_crops(db: State) -> Bool {
  week = db.open_week else return true
  week.picked.all((id, _) => db.crops.has(id))
}

pub spec fn open_week_is_newest(db: State) -> Bool {
  week = db.open_week else return true
  every id: Text { db.divided.row(id) is none or id < week.id }
}

pub fn has_open_week_last(db: State) -> Bool {
  claim result == open_week_is_newest(db)

  week = db.open_week else return true
  db.divided.all().keys().all(id => id < week.id)
}

pub fn keeps_counted_units(before: State, after: State) -> Bool {
  week = before.open_week else return true
  after.crops.all_changes(before.crops, (id, was, now) => {
    is_edited = was is not none and now is not none
    not (is_edited and week.picked.has(id)) or was?.unit == now?.unit
  })
}

// The week has to have been confirmed by an earlier change, so every basket starts unmarked.
pub fn marks_only_confirmed_baskets(before: State, after: State) -> Bool {
  after.basket_marks.all_changes(before.basket_marks, (key, _, _) => {
    (week_id, member_id) = key
    before.divided.get(week_id) is some(week)
      and week.division.shares.any(share => share.member_id == member_id)
  })
}

// The rest judge a division that's being confirmed, by the garden as it was just before.

pub fn closes_the_open_week(before: State, after: State) -> Bool {
  after.divided.all_changes(before.divided, (id, _, now) => {
    before.open_week is some(week)
      and after.open_week is none
      and now is some(confirmed)
      and id == week.id
      and confirmed.day == week.day
      and confirmed.note == week.note
  })
}

pub fn confirms_in_order(before: State, after: State) -> Bool {
  after.divided.all_changes(before.divided, (id, _, _) => {
    before.divided.all().keys().all(earlier => earlier < id)
  })
}

pub fn hands_out_only_what_was_picked(before: State, divided: Division) -> Bool {
  week = before.open_week else return false
  divided.is_within_harvest()
    and divided.harvest.all((id, lot) => week.picked.get(id) == lot.picked)
}

pub fn has_whole_harvest(before: State, divided: Division) -> Bool {
  week = before.open_week else return false
  week.picked.all((id, _) => {
    divided.harvest.get(id) is some(lot)
      and before.crops.get(id) == Crop { name: lot.name, unit: lot.unit, picture: lot.picture }
  })
}

pub fn has_only_those_who_came(before: State, divided: Division) -> Bool {
  week = before.open_week else return false
  divided.shares.all(share => week.is_coming(share.member_id))
}

// Someone's answer stays in the week after they've left the garden.
pub fn has_only_members_once_each(before: State, divided: Division) -> Bool {
  shares = divided.shares
  shares.all(share => before.gardeners.get(share.member_id)?.takes_part == true)
    and every i in 0..shares.size {
      every earlier in 0..i { shares[earlier].member_id != shares[i].member_id }
    }
}

pub fn leaves_nobody_out(before: State, divided: Division) -> Bool {
  week = before.open_week else return false
  before.gardeners.all().to_list().all(((id, gardener)) => {
    not (gardener.takes_part and week.is_coming(id))
      or divided.shares.any(share => share.member_id == id)
  })
}

pub fn starts_with_most_misses(before: State, divided: Division) -> Bool {
  (history, season, shares) = (before.history(), before.season(), divided.shares)
  shares.all(share => share.misses_before == standings.misses_of(share.member_id, history, season))
    and every i in 1..shares.size { shares[i - 1].misses_before >= shares[i].misses_before }
}

pub fn breaks_ties_in_turn(before: State, divided: Division) -> Bool {
  // This keeps the proof for `confirm` short.
  spec shares = divided.shares
  claim result or any i in 1..shares.size {
    not before.may_start_before(shares[i - 1].member_id, shares[i].member_id)
  }

  (history, season) = (before.history(), before.season())
  order = divided.shares.map(share => {
    // Another rule refuses a place for someone who isn't a gardener.
    joined = before.gardeners.get(share.member_id)?.joined else Moment.epoch()
    standings.standing_of(share.member_id, joined, history, season)
  })

  every i in 1..order.size { standings.may_start_before(order[i - 1], order[i]) }
}

// Dividing again is far quicker than testing each pick against all those before it.
pub fn follows_the_rankings(before: State, divided: Division) -> Bool {
  claim if result {
    divided.follows_turns(divided.shares.map(share => ranking_of(before, share.member_id)))
  }

  takers = divided.shares.map(share => Taker {
    member_id: share.member_id,
    misses: share.misses_before,
    ranking: ranking_of(before, share.member_id),
  })

  again = division.divide(divided.harvest, takers)
  divided.picks == again.picks and divided.shares == again.shares
}

pub fn keeps_each_ranking_used(before: State, after: State) -> Bool {
  after.divided.all_changes(before.divided, (week_id, _, now) => {
    now is some(week)
      and week.division.shares.all(share => after.rankings_used.has((week_id, share.member_id)))
  })
}

pub fn keeps_no_other_ranking(before: State, after: State) -> Bool {
  after.rankings_used.all_changes(before.rankings_used, (key, _, now) => {
    (week_id, member_id) = key
    not before.divided.has(week_id)
      and after.divided.get(week_id) is some(week)
      and week.division.shares.any(share => share.member_id == member_id)
      and now == Private(member_id, ranking_of(before, member_id))
  })
}

pub fn explains_each_absence(before: State, after: State) -> Bool {
  after.divided.all_changes(before.divided, (week_id, _, _) => {
    before.open_week is some(week) and before.gardeners.all().to_list().all(((id, gardener)) => {
      not gardener.takes_part or week.is_coming(id) or after.absences.has((week_id, id))
    })
  })
}

pub fn gives_only_true_reasons(before: State, after: State) -> Bool {
  after.absences.all_changes(before.absences, (key, _, now) => {
    (week_id, member_id) = key
    not before.divided.has(week_id)
      and after.divided.has(week_id)
      and before.gardeners.get(member_id)?.takes_part == true
      and before.open_week is some(week)
      and now is some(stored)
      and is_true_of(stored, week, member_id)
  })
}

pub fn is_true_of(stored: Private<Absence>, week: OpenWeek, member_id: Str) -> Bool {
  reason = stored.read(private_rows.read_as(member_id)) else return false
  answer = week.answers.get(member_id)
  is_away = answer?.day == week.day and answer?.is_coming == false
  match reason {
    :said_away => is_away and answer?.given_by == member_id
    :marked_away(steward_id) =>
      is_away and answer?.given_by == steward_id and steward_id != member_id
    :no_answer => answer?.day != week.day
  }
}

// This doesn't use src/access.stet, or a mistake there would change the rule along with the code.
fn ranking_of(before: State, member_id: Str) -> Ranking {
  before.rankings.get(member_id)?.read(private_rows.read_as(member_id)) else Ranking {}
}
