// A steward previews the open week's division, and confirms it.
import calls { Seen }
import codec
import json
import sha256
import time
import server/backend { Staff, Tx }
import server/private_rows { Private }
import server/store
import ./access
import ./division { Harvest, Lot, Taker }
import ./outcome { Outcome }
import ./rules
import ./standings { DividedWeek, Standing }
import ./state { Absence, Crop, OpenWeek, State }
import ./turns { Ranking }
import ./weeks

// This stands for everything in a preview, which may be too large to send back.
pub data Proposal { week_id: Text, day: time.Date, starts_season: Bool, fingerprint: Text }

pub data Preview { proposal: Proposal, outcome: Outcome }

pub type Readiness = ready(Preview) | not_ready(reason: Text)

export query preview(staff: Staff, db: State) -> Readiness {
  week = db.open_week else return :not_ready("No week is open.")
  takers = takers_of(db, staff, week)
  if obstacle(week, takers) is some(reason) { return :not_ready(reason) }
  shown = outcome.describe(db, division.divide(harvest_of(db, week), takers), staff.id)
  :ready(Preview { proposal: proposal_of(week, shown), outcome: shown })
}

export mutation confirm(staff: Staff, edit db: State, edit tx: Tx, seen: Seen<Proposal>) {
  week = weeks.still_open(db, seen.value.week_id)
  takers = takers_of(db, staff, week)
  if obstacle(week, takers) is some(reason) { fail calls.invalid(reason) }
  divided = division.divide(harvest_of(db, week), takers)
  seen.check_unchanged(
    proposal_of(week, outcome.describe(db, divided, staff.id)),
    message: "The division has changed since you saw it. Look it over, and confirm again.",
  )

  confirmed = DividedWeek {
    day: week.day,
    note: week.note,
    season: db.season(),
    confirmed_at: tx.now,
    division: divided,
  }

  db.divided.insert(week.id, confirmed)
  keep_rankings(edit db.rankings_used, week.id, takers)
  keep_absences(edit db.absences, week, absent_members(db, week))
  db.open_week = none
}

fn keep_rankings(
  edit used: store.Table<(Text, Text), Private<Ranking>>,
  week_id: Str,
  takers: [Taker],
) {
  claim every taker in takers { used.row((week_id, taker.member_id)) is not none }
  claim every key: (Text, Text) {
    identical(used.row(key), (old used).row(key)) or any taker in takers {
      key == (week_id, taker.member_id) and used.row(key) == ranking_of(taker)
    }
  }

  for taker in takers { used.insert((week_id, taker.member_id), ranking_of(taker)) }
}

fn ranking_of(taker: Taker) -> Private<Ranking> { Private(taker.member_id, taker.ranking) }

fn keep_absences(
  edit kept: store.Table<(Text, Text), Private<Absence>>,
  week: OpenWeek,
  absent: [Text],
) {
  proved require every id in absent { not week.is_coming(id) }
  claim every id in absent { kept.row((week.id, id)) is not none }
  claim every key: (Text, Text) {
    identical(kept.row(key), (old kept).row(key)) or any id in absent {
      key == (week.id, id) and kept.row(key) is some(row) and rules.is_true_of(row, week, id)
    }
  }

  for id in absent { kept.insert((week.id, id), absence_of(week, id)) }
}

fn absent_members(db: State, week: OpenWeek) -> List<Text> {
  claim every id in result {
    db.gardeners.row(id)?.takes_part == true and not week.is_coming(id)
  }

  claim every entry in db.gardeners.entries() {
    (id, gardener) = entry
    if gardener.takes_part and not week.is_coming(id) { result.has(id) }
  }

  absent =
    db.gardeners.all().to_list().filter(((id, it)) => it.takes_part and not week.is_coming(id))
  absent.map(((id, _)) => id)
}

// For a member who isn't coming.
fn absence_of(week: OpenWeek, member_id: Str) -> Private<Absence> {
  reason: Absence = match week.answer_of(member_id) {
    some(answer) if answer.given_by == member_id => :said_away
    some(answer) => :marked_away(answer.given_by)
    none => :no_answer
  }

  Private(member_id, reason)
}

fn obstacle(week: OpenWeek, takers: [Taker]) -> Text? {
  if week.picked.is_empty() {
    return "There's nothing to divide until the harvest is entered."
  }

  if takers.is_empty() { return "Nobody has said that they're coming yet." }
  none
}

pub fn takers_of(db: State, staff: Staff, week: OpenWeek) -> List<Taker> {
  // These say all that the rules need, so that their proof doesn't have to look inside.
  claim every taker in result {
    db.gardeners.row(taker.member_id)?.takes_part == true
      and week.is_coming(taker.member_id)
      and taker.misses == standings.misses_of(taker.member_id, db.history(), db.season())
      and identical(taker.ranking, access.ranking_to_divide_by(db, staff, taker.member_id))
  }

  claim every entry in db.gardeners.entries() {
    (id, gardener) = entry
    if gardener.takes_part and week.is_coming(id) {
      any taker in result { taker.member_id == id }
    }
  }

  claim every i in 0..result.size {
    every earlier in 0..i { result[earlier].member_id != result[i].member_id }
  }

  claim every i in 1..result.size { result[i - 1].misses >= result[i].misses }
  claim every i in 1..result.size {
    db.may_start_before(result[i - 1].member_id, result[i].member_id)
  }

  coming_in_order(db, week).map(standing => Taker {
    member_id: standing.member_id,
    misses: standing.misses,
    ranking: access.ranking_to_divide_by(db, staff, standing.member_id),
  })
}

fn coming_in_order(db: State, week: OpenWeek) -> List<Standing> {
  claim every standing in result {
    db.has_standing(standing) and week.is_coming(standing.member_id)
  }

  claim every i in 1..result.size { standings.may_start_before(result[i - 1], result[i]) }
  claim result.all_distinct(standing => standing.member_id)
  claim every entry in db.gardeners.entries() {
    (id, gardener) = entry
    if gardener.takes_part and week.is_coming(id) {
      any standing in result { standing.member_id == id }
    }
  }

  standings.starting_order(db.standings().filter(standing => week.is_coming(standing.member_id)))
}

fn harvest_of(db: State, week: OpenWeek) -> Harvest {
  claim every id, lot in result { week.picked.get(id) == lot.picked }
  claim every id, _ in week.picked {
    result.get(id) is some(lot)
      and db.crops.row(id) == Crop { name: lot.name, unit: lot.unit, picture: lot.picture }
  }

  var harvest = Harvest()
  for id, picked in week.picked {
    crop = db.crops.get(id) else panic("State.invariants keeps each crop that's been counted")
    harvest[id] = Lot { name: crop.name, unit: crop.unit, picture: crop.picture, picked }
  }

  harvest
}

fn proposal_of(week: OpenWeek, shown: Outcome) -> Proposal {
  fingerprint = codec.hex(sha256.sha256(json.encode(shown)))
  Proposal { week_id: week.id, day: week.day, starts_season: week.starts_season, fingerprint }
}
