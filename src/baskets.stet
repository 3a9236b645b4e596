// A confirmed week, as a member sees it.
import calls
import time
import server/backend { User }
import ./access
import ./account
import ./division { FirstChoice }
import ./outcome { Basket, Outcome, Portion }
import ./state { BasketMark, BasketMarks, State }
import ./turns { Ranking }

// `reached_limit` is the member's limit when the week was confirmed, if they were handed that many.
pub data MyChoice { portion: Portion, reached_limit: Int? }

// `choices` has the crops that the member had ranked and that were picked, best first. One that ran
// out before their turn has a count of 0.
pub data MyBasket {
  place: Int,
  first_choice: FirstChoice,
  choices: List<MyChoice>,
  is_uncollected: Bool,
}

pub type MyAbsence = said_away | marked_away(steward_name: Text) | no_answer

pub data ShownMark { is_uncollected: Bool, revision: Int }

// `mine` is none if the member has no basket. `my_absence` then says why, if that was saved.
pub data WeekReport {
  id: Text,
  day: time.Date,
  note: Text,
  outcome: Outcome,
  marks: Map<Text, ShownMark>,  // for each basket, by account id
  mine: MyBasket?,
  my_absence: MyAbsence?,
}

export query of_week(user: User, db: State, id: Text) -> WeekReport {
  access.check_member(user)
  report(db, user, id) else fail calls.not_found("No such week has been confirmed.")
}

export query latest(user: User, db: State) -> WeekReport? {
  access.check_member(user)
  report(db, user, try db.divided.all().keys().last())
}

// The last pickup, and any others that may still be to come, soonest first. Only the page knows
// what day it is in the garden. This goes by the last confirming, since a query that takes the time
// is run again every two seconds.
export query recent(user: User, db: State) -> List<WeekReport> {
  access.check_member(user)
  ids = db.divided.all().keys()
  last_id = ids.last() else return []
  confirmed_at = db.divided.read(last_id, week => week.confirmed_at) else never
  day_before = time.date(confirmed_at - 24h)  // A garden may be a day behind UTC.
  pickups = ids.map(id => (db.divided.read(id, week => week.day) else never, id)).sorted()
  (last_day, _) = pickups.last() else never
  pickups
    .filter(((day, _)) => day >= day_before or day == last_day)
    .map(((_, id)) => report(db, user, id) else never)
}

fn report(db: State, user: User, id: Str) -> WeekReport? {
  week = try db.divided.get(id)
  shown = outcome.describe(db, week.division, user.id)
  ranking = access.read_own(user, db.rankings_used.get((id, user.id)))
  WeekReport {
    id,
    day: week.day,
    note: week.note,
    mine: my_basket(shown, ranking, db.basket_mark(id, user.id).is_uncollected),
    my_absence: my_absence(db, user, id),
    marks: marks_on(shown.baskets, id, db.basket_marks),
    outcome: shown,
  }
}

fn marks_on(baskets: [Basket], week_id: Str, saved: BasketMarks) -> Map<Text, ShownMark> {
  Map.of(baskets, basket => {
    mark = saved.get((week_id, basket.member_id)) else BasketMark {}
    (
      basket.member_id,
      ShownMark { is_uncollected: mark.is_uncollected, revision: mark.stamp.revision },
    )
  })
}

fn my_absence(db: State, user: User, week_id: Str) -> MyAbsence? {
  match try access.own_absence(db, user, week_id) {
    :said_away => :said_away
    :marked_away(steward_id) => :marked_away(account.name_of(db, steward_id))
    :no_answer => :no_answer
  }
}

fn my_basket(shown: Outcome, ranking: Ranking, is_uncollected: Bool) -> MyBasket? {
  basket = try shown.baskets.first_where(it => it.is_me)
  choices = ranking.crop_ids.filter_map(id => {
    total = try shown.totals.first_where(it => it.crop.id == id)
    portion = outcome.portion_of(total.crop, basket.turns)
    reached_limit: Int? = match ranking.limits.get(id) {
      some(limit) if portion.count >= limit.most => limit.most
      else => none
    }

    MyChoice { portion, reached_limit }
  })

  MyBasket { place: basket.place, first_choice: basket.first_choice, choices, is_uncollected }
}
