// A season's record: how each week went for each member, and who starts where next.
import calls
import fields
import time
import server/backend { User }
import ./access
import ./standings { DividedWeek, History }
import ./state { Gardener, State }

pub type Mark = received | missed | ranked_none | away | not_joined

pub data WeekSummary { key id: Text, day: time.Date, baskets: Int, units: Int }

pub data MemberRecord {
  key id: Text,
  name: Text,
  is_me: Bool,
  next_place: Int?,  // none in a season that's over, and for someone who has left
  misses: Int,
  weeks_came: Int,
  marks: List<Mark>,  // one for each of the season's weeks
}

pub MemberRecord is fields.Fields

pub data SeasonRecord {
  season: Int,
  current_season: Int,
  weeks: List<WeekSummary>,
  members: List<MemberRecord>,
}

// With no number, this gives the current season.
export query of_season(user: User, db: State, number: Int?) -> SeasonRecord {
  access.check_member(user)
  current_season = db.season()
  season = number else current_season
  if not (1 <= season <= current_season) { fail calls.not_found("There's no such season.") }

  weeks = db.divided.all().to_list().filter(((_, week)) => week.season == season)
  SeasonRecord {
    season,
    current_season,
    weeks: weeks.map(((id, week)) => summary_of(id, week)),
    members: member_records(db, History { weeks, marks: copy db.basket_marks }, season, user.id),
  }
}

fn summary_of(id: Str, week: DividedWeek) -> WeekSummary {
  WeekSummary {
    id,
    day: week.day,
    baskets: week.division.shares.size,
    units: week.division.picks.size,
  }
}

fn member_records(db: State, history: History, season: Int, viewer_id: Str) -> List<MemberRecord> {
  next_order = standings.starting_order(if season == db.season() { db.standings() } else { [] })
  records = db.gardeners.all().to_list().map(((id, gardener)) => {
    marks = marks_for(id, gardener, history)
    MemberRecord {
      id,
      name: gardener.name,
      is_me: id == viewer_id,
      next_place: next_order.find_where(it => it.member_id == id).map(place => Int(place) + 1),
      misses: standings.misses_of(id, history, season),
      weeks_came: marks.count(mark => mark is :received | :missed | :ranked_none),
      marks,
    }
  })

  records
    .filter(it => it.next_place is not none or had_a_basket(it.id, history))
    .sorted_by(it => (it.next_place is none, it.next_place else 0, -it.misses))
}

fn had_a_basket(id: Str, history: History) -> Bool {
  history.weeks.any(((_, week)) => week.division.place_of(id) is not none)
}

fn marks_for(id: Str, gardener: Gardener, history: History) -> List<Mark> {
  // A marked week is a week away. Any other goes by its division alone, so one whose mark has been
  // taken off reads as if it had never had one.
  claim result.size == history.weeks.size
  claim every i in 0..result.size {
    (week_id, week) = history.weeks[i]
    if history.marks.row((week_id, id)) is some(saved) and saved.is_uncollected {
      result[i] is :away
    } else {
      result[i] == mark_for(id, gardener, week)
    }
  }

  history.weeks.map(((week_id, week)) => {
    if history.is_uncollected(week_id, id) { :away } else { mark_for(id, gardener, week) }
  })
}

fn mark_for(id: Str, gardener: Gardener, week: DividedWeek) -> Mark {
  match week.division.shares.first_where(share => share.member_id == id)?.first_choice {
    some(:received) => :received
    some(:missed) => :missed
    some(:not_picked) => :ranked_none
    none => if gardener.was_admitted_by(week.confirmed_at) { :away } else { :not_joined }
  }
}
