// Plays generated seasons on the server and on a plain model of NOTES.md, and compares what people
// are shown. The rules would all hold of a server that refused everything, but this wouldn't.
import calls { Seen }
import time
import server/scenarios { TestClient, kill, start }
import ./account { signed_in }
import ./baskets
import ./dividing
import ./garden { confirm_week, mark, mark_basket, move_day, pick, planted, rank, say, set_limit }
import ./main { play }
import ./outcome { Outcome }
import ./people { id_of }
import ./rankings
import ./record
import ./weeks { WeekDetails }

type Member = ann | bo | cy           // in the order that they joined
type Plant = basil | kale | tomatoes  // in the order that a basket lists them
type Day = first | second             // A week opens with its pickup on the first.

type Few = Int where 1 <= it <= 2
data Enough { most: Few, takes_extras: Bool }

// What happens between opening a week and confirming it.
type Event =
  | prefers(Member, Plant)
  | drops(Member, Plant)
  | limits(Member, Plant, Enough?)
  | says(Member, is_coming: Bool)
  | is_marked(Member, is_coming: Bool)
  | has_basket_marked(Member, weeks_ago: Few, is_uncollected: Bool)
  | moves_day
  | is_demoted(Member)
  | is_let_in(Member)
  | crash

type Pile = List<Plant> where 1 <= it.size <= 6
type Events = List<Event> where it.size <= 8
data Week { pile: Pile, has_glut: Bool, events: Events, starts_season: Bool }
type Weeks = List<Week> where 3 <= it.size <= 6

fn Week.harvest(self) -> List<Plant> {
  @pile + List.filled(if @has_glut { 7 } else { 0 }, Plant.kale)
}

data Said { is_coming: Bool, day: Day }

// A basket that someone was handed.
data Visit {
  week_id: Text,
  has_missed: Bool,
  is_this_season: Bool = true,
  is_uncollected: Bool = false,
}

data Person {
  who: Member,
  ranking: List<Plant> = [:tomatoes, :kale],
  limits: Map<Plant, Enough> = Map(),
  is_member: Bool = true,
  said: Said? = none,
  visits: List<Visit> = [],
  last_place: Int = -1,
}

// A basket that wasn't collected is a week away.
fn Person.weeks_came(self) -> List<Visit> {
  @visits.filter(it => it.is_this_season and not it.is_uncollected)
}

fn Person.misses(self) -> Int { @weeks_came().count(it => it.has_missed) }

fn Person.comes_on(self, day: Day) -> Bool {
  @is_member and @said is some(said) and said.is_coming and said.day == day
}

data Handed { who: Member, plant: Plant, round: Int, is_extra: Bool }

fn Person.would_take(self, plant: Plant, is_extra: Bool, handed: [Handed]) -> Bool {
  limit = @limits.get(plant)
  if is_extra { return limit?.takes_extras == true }
  limit?.most != Int(handed.count(it => it.who == @who and it.plant == plant))
}

// Returns a line for each basket, in the starting order.
fn divide_by_hand(edit everyone: List<Person>, pile: [Plant], pickup: Pickup) -> List<Text> {
  order =
    everyone.filter(it => it.comes_on(pickup.day)).sorted_by(it => (-it.misses(), -it.last_place))
  var rest = pile.map(plant => plant), line = copy order, handed = List<Handed>(), round = 0
  for is_extra in [false, true] {
    for _ in 0..pile.size {
      for person in line {
        plant = person.ranking.first_where(
          wish => rest.has(wish) and person.would_take(wish, is_extra, handed)
        ) else continue
        _ = rest.remove(rest.find(plant) else never)
        handed.push(Handed { who: person.who, plant, round, is_extra })
      }

      if handed.last()?.round != round { break }
      line.reverse()
      round += 1
    }
  }

  var lines = List<Text>()
  for place, person in order {
    basket = handed.filter(it => it.who == person.who)
    favorite = person.ranking.first_where(wish => pile.has(wish))
    has_missed = favorite is some(plant) and not basket.any(it => it.plant == plant)
    everyone[Int(person.who)].visits.push(Visit { week_id: pickup.id, has_missed })
    everyone[Int(person.who)].last_place = place
    units = basket.map(it => unit_word(it.plant.name, it.is_extra)).sorted()
    lines.push(basket_line(person.who.name, units, basket.map(it => it.round), has_missed))
  }

  lines
}

fn unit_word(plant: Str, is_extra: Bool) -> Text { "{plant}{if is_extra { "+" } else { "" }}" }

fn basket_line(name: Str, units: [Text], rounds: [Int], has_missed: Bool) -> Text {
  numbers = rounds.map(round => "{round}").join(" ")
  "{name}: {units.join(" ")} in rounds {numbers}{if has_missed { " (missed)" } else { "" }}"
}

fn lines_of(shown: Outcome) -> List<Text> {
  shown.baskets.map(basket => {
    units = basket.portions.flat_map(
      it => List.filled_by(
        it.count,
        i => unit_word(it.crop.name.lower_ascii(), i >= it.count - it.extras),
      )
    )
    basket_line(
      basket.name,
      units,
      basket.turns.map(it => it.round),
      basket.first_choice is :missed,
    )
  })
}

// The lists are in the order of Member and of Plant, and `week_ids` has the confirmed weeks.
data Stage {
  admin: TestClient,
  clients: List<TestClient>,
  crop_ids: List<Text>,
  week_ids: List<Text> = [],
}

// The open week. `number` counts from 0.
data Pickup { id: Text, number: Int, day: Day = :first }

fn date_of(number: Int, day: Day) -> time.Date {
  time.date(Clock.now()).plus_days(2 * number + Int(day)) else never
}

// Opens a week, counts its harvest, and has every member say that they're coming.
fn begin(week: Week, stage: Stage, number: Int, edit everyone: List<Person>) -> Pickup {
  day = date_of(number, :first)
  id = stage.admin.send(Server.weeks.open(WeekDetails { day, starts_season: week.starts_season }))
  counts = Plant.all.map(
    plant => (stage.crop_ids[Int(plant)], Int(week.harvest().count(it => it == plant)))
  )
  pick(stage.admin, counts)
  for edit person in everyone {
    person.said = none
    if person.is_member {
      say(stage.clients[Int(person.who)], id, true)
      person.said = Said { is_coming: true, day: :first }
    }
  }

  Pickup { id, number }
}

fn act_out(event: Event, stage: Stage, edit pickup: Pickup, edit everyone: List<Person>) {
  match event {
    :prefers(who, plant) if everyone[Int(who)].is_member => {
      (client, crop_id) = (stage.clients[Int(who)], stage.crop_ids[Int(plant)])
      edit ranking = everyone[Int(who)].ranking
      ranking.retain(other => other != plant)
      client.send(Server.rankings.add(crop_id))
      client.send(
        Server.rankings.move(crop_id, ranking.first().map(top => stage.crop_ids[Int(top)]))
      )
      ranking.insert(0, plant)
    }
    :drops(who, plant) if everyone[Int(who)].is_member => {
      stage.clients[Int(who)].send(Server.rankings.remove(stage.crop_ids[Int(plant)]))
      everyone[Int(who)].ranking.retain(other => other != plant)
      _ = everyone[Int(who)].limits.swap_remove(plant)
    }
    :limits(who, plant, enough) if everyone[Int(who)].is_member => {
      (client, crop_id) = (stage.clients[Int(who)], stage.crop_ids[Int(plant)])
      edit person = everyone[Int(who)]
      if not person.ranking.has(plant) {
        expect set_limit(client, crop_id, 1) fails e and e.message.contains("isn't on your list")
      } else if enough is some(limit) {
        set_limit(client, crop_id, limit.most, takes_extras: limit.takes_extras)
        person.limits[plant] = limit
      } else {
        client.send(Server.rankings.change_limit(crop_id, :clear))
        _ = person.limits.swap_remove(plant)
      }
    }
    :says(who, is_coming) if everyone[Int(who)].is_member => {
      say(stage.clients[Int(who)], pickup.id, is_coming)
      everyone[Int(who)].said = Said { is_coming, day: pickup.day }
    }
    :is_marked(who, is_coming) if everyone[Int(who)].is_member => {
      mark(stage.admin, who.name, is_coming)
      everyone[Int(who)].said = Said { is_coming, day: pickup.day }
    }
    :has_basket_marked(who, weeks_ago, is_uncollected) if weeks_ago <= stage.week_ids.size => {
      week_id = stage.week_ids[stage.week_ids.size - weeks_ago]
      edit visits = everyone[Int(who)].visits
      if visits.find_where(it => it.week_id == week_id) is some(i) {
        mark_basket(stage.admin, week_id, who.name, is_uncollected)
        visits[i].is_uncollected = is_uncollected
      } else {
        expect mark_basket(stage.admin, week_id, who.name, is_uncollected) fails e
          and e.message.contains("no basket")
      }
    }
    :moves_day => {
      pickup.day = if pickup.day is :first { :second } else { :first }
      move_day(stage.admin, "{date_of(pickup.number, pickup.day)}")
    }
    :is_demoted(who) => {
      stage.admin.send(Server.people.set_role(id_of(stage.admin, who.name), :newcomer))
      everyone[Int(who)].is_member = false
    }
    :is_let_in(who) => {
      stage.admin.send(Server.people.let_in(id_of(stage.admin, who.name)))
      everyone[Int(who)].is_member = true
    }
    :crash => {
      kill()
      start([])
    }
    else => {}  // A newcomer can't rank or answer, and a week that hasn't come can't be marked.
  }
}

test "the server agrees with a garden that's divided by hand" (calendar: Weeks) with scenarios {
  set_time_limit(2m)
  play(() => {
    garden = planted()
    var stage = Stage {
      admin: signed_in("admin"),
      clients: [copy garden.ann, copy garden.bo, copy garden.cy],
      crop_ids: [garden.basil, garden.kale, garden.tomatoes],
    }

    for client in stage.clients { rank(client, [garden.tomatoes, garden.kale]) }

    var everyone = Member.all.map(who => Person { who }), confirmed = Map<Text, List<Text>>()

    // Extras need everyone to have had enough, which the events alone seldom bring about.
    if each(false, true) {
      for edit person in everyone {
        limit = Enough { most: 1, takes_extras: person.who is not :bo }
        set_limit(stage.clients[Int(person.who)], garden.kale, 1, takes_extras: limit.takes_extras)
        person.limits[:kale] = limit
      }
    }

    for i, week in calendar {
      var pickup = begin(week, stage, i, edit everyone)
      for event in week.events { act_out(event, stage, edit pickup, edit everyone) }
      if everyone.any(it => it.comes_on(pickup.day)) {
        confirm_week(garden.sam)
        for edit person in everyone {
          for edit visit in person.visits {
            if week.starts_season { visit.is_this_season = false }
          }
        }

        confirmed[pickup.id] = divide_by_hand(edit everyone, week.harvest(), pickup)
        stage.week_ids.push(pickup.id)
      } else {
        expect garden.sam.send(Server.dividing.preview()) is :not_ready(_)
        garden.sam.send(
          Server.weeks.cancel(Seen.of(garden.sam.send(Server.weeks.plan()) else never))
        )
      }

      season = garden.sam.send(Server.record.of_season(none))
      for person in everyone {
        shown = season.members.first_where(it => it.name == person.who.name)
        expect (shown?.misses else 0) == person.misses()
        expect (shown?.weeks_came else 0) == person.weeks_came().size
      }
    }

    // These are read last, so that a later change would show.
    for id, lines in confirmed {
      expect lines_of(garden.sam.send(Server.baskets.of_week(id)).outcome) == lines
    }
  })
}
