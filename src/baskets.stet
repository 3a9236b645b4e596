// A confirmed week, as a member sees it.
import calls
import time
import server/backend { User }
import ./access
import ./division { FirstChoice }
import ./outcome { Outcome, Portion }
import ./state { State }

// `choices` has the crops that the member had ranked and that were picked, best first. One that ran
// out before their turn has a count of 0.
pub data MyBasket { place: Int, first_choice: FirstChoice, choices: List<Portion> }

// `mine` is none if the member was away.
pub data WeekReport { id: Text, day: time.Date, note: Text, outcome: Outcome, mine: MyBasket? }

export query of_week(user: User, db: State, id: Text) -> WeekReport {
  access.check_member(user)
  report(db, user, id) else fail calls.not_found("No such week has been confirmed.")
}

export query latest(user: User, db: State) -> WeekReport? {
  access.check_member(user)
  report(db, user, try db.divided.all().keys().last())
}

fn report(db: State, user: User, id: Str) -> WeekReport? {
  week = try db.divided.get(id)
  shown = outcome.describe(db, week.division, user.id)
  ranking = access.read_own(user, db.rankings_used.get((id, user.id)))
  WeekReport { id, day: week.day, note: week.note, mine: my_basket(shown, ranking), outcome: shown }
}

fn my_basket(shown: Outcome, ranking: [Text]) -> MyBasket? {
  basket = try shown.baskets.first_where(it => it.is_me)
  choices = ranking.filter_map(id => Portion {
    crop: try shown.totals.first_where(total => total.crop.id == id)?.crop,
    count: basket.turns.count(turn => turn.crop_id == id),
  })

  MyBasket { place: basket.place, first_choice: basket.first_choice, choices }
}
