// The record of missed first choices, and the starting order that it sets. Both are worked out from
// the confirmed weeks and their marks, so there's no saved count that could drift from them.
import time
import ./division { Division }
import ./state { BasketMarks }

// A week whose division has been confirmed. Seasons count from 1.
pub data DividedWeek {
  day: time.Date,
  note: Text,
  season: Int,
  confirmed_at: Moment,
  division: Division,
}

// `weeks` has confirmed weeks with their ids, oldest first.
pub data History { weeks: List<(Text, DividedWeek)>, marks: BasketMarks }

pub fn History.is_uncollected(self, week_id: Str, member_id: Str) -> Bool {
  @marks.get((week_id, member_id))?.is_uncollected else false
}

// `last_place` is where they started the last time that they had a basket, in any season, and
// whether or not they collected it.
pub data Standing { member_id: Text, misses: Size, last_place: Size?, joined: Moment }

pub fn standing_of(member_id: Str, joined: Moment, history: History, season: Int) -> Standing {
  // The rules call this too.
  spec weeks = history.weeks
  claim result.member_id == member_id and result.joined == joined
  claim (result.last_place is none) == every entry in weeks { not has_basket(entry.1, member_id) }
  claim if result.last_place is some(place) {
    any i in 0..weeks.size {
      weeks[i].1.division.shares.get(place)?.member_id == member_id
        and every later in i + 1..weeks.size { not has_basket(weeks[later].1, member_id) }
    }
  }

  last_visit =
    history.weeks.last_where(((_, week)) => week.division.place_of(member_id) is not none)
  Standing {
    member_id,
    misses: misses_of(member_id, history, season),
    last_place: last_visit?.1.division.place_of(member_id),
    joined,
  }
}

spec fn has_basket(week: DividedWeek, member_id: Str) -> Bool {
  any share in week.division.shares { share.member_id == member_id }
}

pub fn misses_of(member_id: Str, history: History, season: Int) -> Size {
  claim if history.weeks.is_empty() { result == 0 }  // The proof below goes on from here.

  history.weeks.count(((id, week)) => {
    week.season == season
      and week.division.is_miss_for(member_id)
      and not history.is_uncollected(id, member_id)
  })
}

// A week adds a miss just when the member had a basket, missed, and isn't marked as leaving it
// uncollected. So a week away never does.
pub proof fn only_a_missed_share_counts(member_id: Str, history: History, season: Int) {
  require not history.weeks.is_empty()

  spec earlier = History { ..history, weeks: history.weeks[..history.weeks.size - 1] }
  spec latest = history.weeks[history.weeks.size - 1]
  spec is_marked = history.marks.row((latest.0, member_id)) is some(mark) and mark.is_uncollected
  spec has_missed = any share in latest.1.division.shares {
    share.member_id == member_id and share.first_choice is :missed
  }

  claim misses_of(member_id, history, season) - misses_of(member_id, earlier, season)
    == (if latest.1.season == season and has_missed and not is_marked { 1 } else { 0 })
}

// Putting a mark on can't add a miss or change a last start, and taking it off restores both.
pub proof fn a_mark_can_be_undone(
  history: History,
  marked: BasketMarks,
  unmarked: BasketMarks,
  key: (Text, Text),
  member_id: Str,
  joined: Moment,
  season: Int,
) {
  require history.marks.row(key)?.is_uncollected != true
  require marked.differs_only_at(history.marks, key) and unmarked.differs_only_at(marked, key)
  require unmarked.row(key)?.is_uncollected == false

  spec before = standing_of(member_id, joined, history, season)
  spec during = standing_of(member_id, joined, History { ..history, marks: copy marked }, season)
  spec after = standing_of(member_id, joined, History { ..history, marks: copy unmarked }, season)
  claim during.misses <= before.misses and during.last_place == before.last_place
  claim if key.1 != member_id { during == before }
  claim after == before
}

// Among equals, whoever started later last time goes first, so that ties take turns too. This is
// for the claims and the rules, so `starting_order` doesn't sort by it.
pub fn may_start_before(first: Standing, second: Standing) -> Bool {
  if first.misses != second.misses { return first.misses > second.misses }
  if first.last_place == second.last_place { return first.joined <= second.joined }
  first_place = first.last_place else return false
  second_place = second.last_place else return true
  first_place > second_place
}

pub fn starting_order(standings: [Standing]) -> List<Standing> {
  claim is_permutation(result, standings)
  claim result.all_distinct(it => it.member_id) == standings.all_distinct(it => it.member_id)
  claim every given in standings {
    any placed in result { placed.member_id == given.member_id }
  }

  claim every i in 1..result.size { result[i - 1].misses >= result[i].misses }
  claim every i in 1..result.size { may_start_before(result[i - 1], result[i]) }

  standings.sorted_by(
    it => (-Int(it.misses), it.last_place is none, -Int(it.last_place else 0), it.joined)
  )
}
