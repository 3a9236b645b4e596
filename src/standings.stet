// The record of missed first choices, and the starting order that it sets. Both are worked out from
// the confirmed weeks, so there's no saved count that could drift from them.
import time
import ./division { Division }

// A week whose division has been confirmed. Seasons count from 1.
pub data DividedWeek {
  day: time.Date,
  note: Text,
  season: Int,
  confirmed_at: Moment,
  division: Division,
}

// `last_place` is where they started the last time that they came, in any season.
pub data Standing { member_id: Text, misses: Size, last_place: Size?, joined: Moment }

// `history` has the confirmed weeks, oldest first.
pub fn standing_of(
  member_id: Str,
  joined: Moment,
  history: [DividedWeek],
  season: Int,
) -> Standing {
  Standing {
    member_id,
    misses: misses_of(member_id, history, season),
    last_place: history.filter_map(week => week.division.place_of(member_id)).last(),
    joined,
  }
}

pub fn misses_of(member_id: Str, history: [DividedWeek], season: Int) -> Size {
  history.count(week => week.season == season and week.division.is_miss_for(member_id))
}

// A week adds a miss just when the member came to it and missed. So a week away never does.
pub proof fn only_a_missed_share_counts(member_id: Str, history: [DividedWeek], season: Int) {
  require not history.is_empty()

  spec latest = history[history.size - 1]
  spec has_missed = any share in latest.division.shares {
    share.member_id == member_id and share.first_choice is :missed
  }

  claim misses_of(member_id, history, season)
      - misses_of(member_id, history[..history.size - 1], season)
    == (if latest.season == season and has_missed { 1 } else { 0 })
}

// Among equals, whoever started later last time goes first, so that ties take turns too.
pub fn starting_order(standings: [Standing]) -> List<Standing> {
  claim is_permutation(result, standings)
  claim result.all_distinct(it => it.member_id) == standings.all_distinct(it => it.member_id)
  claim every given in standings {
    any placed in result { placed.member_id == given.member_id }
  }

  claim every i in 1..result.size { result[i - 1].misses >= result[i].misses }

  standings.sorted_by(
    it => (-Int(it.misses), it.last_place is none, -Int(it.last_place else 0), it.joined)
  )
}
