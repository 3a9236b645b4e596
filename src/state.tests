// These tests break each rule in `State.rules` on purpose. The mutations never do, so nothing else
// would notice if a rule were weakened or removed. Each names the rule that has to refuse, since
// another might refuse the same change and so hide its loss.
import ../share/limits { Limit }
import ./division { Division, Taker, harvest_of }

// Figs and kale have been picked. Cy is away, Di said yes and has since left, and Ed is silent.
fn sample_week() -> OpenWeek {
  var week = OpenWeek { id: "2", day: time.date(Moment.epoch() + 168h), note: "" }
  week.picked["figs"] = 1
  week.picked["kale"] = 2
  for id in ["ann", "bo", "cy", "di"] {
    week.answers[id] = Answer { is_coming: id != "cy", given_by: id, day: week.day }
  }

  week
}

const usual_choices: List<Text> = ["figs", "kale"]

// Everyone has the same ranking, and Bo missed the week before.
fn sample_garden() -> State {
  var db = State { open_week: sample_week() }
  for id in ["figs", "kale", "leeks"] { db.crops.put(id, crop(id)) }
  for id in ["ann", "bo", "cy", "di", "ed"] {
    db.gardeners.put(id, gardener(id != "di"))
    db.rankings.put(id, ranking(id))
  }

  first = confirmed(among([("ann", 0), ("bo", 0)]))
  save_week(edit db, "1", DividedWeek { ..first, day: time.date(Moment.epoch()) })
  give_reason(edit db, "1", "cy", :no_answer)
  db
}

fn gardener(takes_part: Bool) -> Gardener {
  Gardener { name: "Ann", joined: Moment.epoch(), takes_part }
}

fn crop(name: Str) -> Crop { Crop { name, unit: :bunch, picture: :sprout } }

fn ranking(owner: Str, crop_ids: [Text] = usual_choices) -> Private<Ranking> {
  Private(owner, Ranking { crop_ids })
}

// Each member comes with their misses so far.
fn among(order: [(Text, Size)], kale: Quantity = 2, choices: [Text] = usual_choices) -> Division {
  takers = order.map(((member_id, misses)) => Taker {
    member_id,
    misses,
    ranking: Ranking { crop_ids: choices },
  })

  division.divide(harvest_of([("figs", 1), ("kale", kale)]), takers)
}

const fair_order: List<(Text, Size)> = [("bo", 1), ("ann", 0)]

fn confirmed(divided: Division) -> DividedWeek {
  DividedWeek {
    day: sample_week().day,
    note: "",
    season: 1,
    confirmed_at: Moment.epoch(),
    division: divided,
  }
}

fn save_week(edit db: State, id: Str, week: DividedWeek) {
  db.divided.put(id, week)
  for share in week.division.shares {
    db.rankings_used.put((id, share.member_id), ranking(share.member_id))
  }
}

fn give_reason(edit db: State, week_id: Str, member_id: Str, reason: Absence) {
  db.absences.put((week_id, member_id), Private(member_id, reason))
}

fn confirm(edit db: State, divided: Division, id: Str = "2", season: Int = 1) {
  save_week(edit db, id, DividedWeek { ..confirmed(divided), season })
  for (member_id, reason) in [("cy", Absence.said_away), ("ed", Absence.no_answer)] {
    if db.open_week?.is_coming(member_id) == false { give_reason(edit db, id, member_id, reason) }
  }

  db.open_week = none
}

// Returns the name of the first rule that `user_id` would break with this edit.
fn broken_by(user_id: Str, role: Role, make_edit: fn(edit State)) -> Text? {
  broken_from(sample_garden(), user_id, role, make_edit)
}

fn broken_from(before: State, user_id: Str, role: Role, make_edit: fn(edit State)) -> Text? {
  var after = copy before, tx = saved_state.fake_tx(user_id, Moment.epoch(), role.rank())
  make_edit(edit after)
  saved_state.run_rules(before, after, edit tx)
  tx.broken_rule.map(rule => "{rule.text()}")
}

fn broken_by_week(user_id: Str, role: Role, make_edit: fn(edit OpenWeek)) -> Text? {
  var week = sample_week()
  make_edit(edit week)
  broken_by(user_id, role, db => { db.open_week = week })
}

fn recount(edit week: OpenWeek, crop_id: Str, picked: Quantity) {
  week.picked[crop_id] = picked
  week.count_stamps[crop_id] = week.count_stamp(crop_id).next(1)
}

fn new_answer(is_coming: Bool, given_by: Str) -> Answer {
  Answer { is_coming, given_by, day: sample_week().day, stamp: Stamp { revision: 1 } }
}

fn broken_by_confirming(divided: Division) -> Text? {
  broken_by("sam", :steward, db => confirm(edit db, divided))
}

test "only a steward can let someone in" {
  rule = "only a steward can let someone in"
  expect broken_by("flo", :newcomer, db => db.gardeners.put("flo", gardener(false))) is none
  expect broken_by("flo", :newcomer, db => db.gardeners.put("flo", gardener(true))) == rule
  expect broken_by("bo", :member, db => db.gardeners.put("flo", gardener(false))) == rule
  expect broken_by("sam", :steward, db => db.gardeners.put("flo", gardener(true))) is none
}

test "everyone keeps the time when they joined" {
  rule = "everyone keeps the time when they joined"
  (id, early) = (each("di", "flo"), Gardener { ..gardener(false), joined: Moment.epoch() - 1h })
  expect broken_by(id, :newcomer, db => db.gardeners.put(id, early)) == rule
  expect broken_by("sam", :admin, db => db.gardeners.put(id, early)) == rule
  expect broken_by("sam", :admin, db => db.gardeners.remove("di")) == rule
}

test "only a steward can change the crops" {
  expect broken_by("sam", :steward, db => db.crops.put("okra", crop("okra"))) is none
  expect broken_by("ann", :member, db => db.crops.put("okra", crop("okra")))
    == "only a steward can change the crops"
}

test "a crop that's been counted exists, and keeps its unit" {
  in_baskets = Crop { ..crop("kale"), unit: :basket }
  expect broken_by("sam", :steward, db => db.crops.put("kale", crop("cavolo nero"))) is none
  expect broken_by("sam", :steward, db => db.crops.remove("leeks")) is none
  expect broken_by("sam", :steward, db => db.crops.put("kale", in_baskets))
    == "a crop that's been counted keeps its unit"
  expect broken_by("sam", :steward, db => db.crops.remove("kale"))
    == "a crop that's been counted exists"
  expect broken_by_week("sam", :steward, week => recount(edit week, "okra", 1))
    == "a crop that's been counted exists"
}

test "only I can change my ranking" {
  (rule, anns, bos) = ("only I can change my ranking", ranking("ann", []), ranking("bo", []))
  expect broken_by("ann", :member, db => db.rankings.put("ann", anns)) is none
  expect broken_by("ann", :member, db => db.rankings.put("ann", bos)) == rule
  expect broken_by("bo", :admin, db => db.rankings.put("ann", anns)) == rule
  expect broken_by("bo", :admin, db => db.rankings.put("ann", bos)) == rule
  expect broken_by("bo", :admin, db => db.rankings.remove("ann")) == rule
}

test "a member changes nothing of the week but their answer" {
  rule = "a member changes nothing of the week but their answer"
  away = new_answer(false, "ann")
  expect broken_by_week("ann", :member, week => { week.answers["ann"] = away }) is none
  expect broken_by_week("ann", :member, week => { week.answers["bo"] = away }) == rule
  expect broken_by_week("ann", :member, week => { _ = week.answers.swap_remove("bo") }) == rule
  expect broken_by_week("ann", :member, week => recount(edit week, "kale", 9)) == rule
  expect broken_by_week("sam", :steward, week => recount(edit week, "kale", 9)) is none
  expect broken_by("ann", :member, db => { db.open_week = none }) == rule
}

test "an answer says who gave it" {
  signed = new_answer(false, "sam")
  forged = Answer { ..signed, given_by: "ann" }
  expect broken_by_week("sam", :steward, week => { week.answers["ann"] = signed }) is none
  expect broken_by_week("sam", :steward, week => { week.answers["ann"] = forged })
    == "an answer says who gave it"
}

test "an answer says which day it was given for" {
  moved = sample_week().day.plus_days(3) else never
  expect broken_by_week("sam", :steward, week => { week.day = moved }) is none
  broken = broken_by_week("sam", :steward, week => {
    if each(false, true) { week.day = moved }
    week.answers["ann"] = Answer { ..new_answer(true, "sam"), day: moved }
  })

  expect broken == "an answer says which day it was given for"
}

test "an answer that was saved with no day is for the day that its week has" {
  week = sample_week()
  var old_week = OpenWeekV1 {
    id: week.id,
    day: week.day,
    note: "Hi",
    starts_season: true,
    picked: week.picked,
  }

  for id, answer in week.answers {
    old_week.answers[id] = AnswerV1 { is_coming: answer.is_coming, given_by: answer.given_by }
  }

  expect OpenWeek.upgrade(old_week) == OpenWeek { ..week, note: "Hi", starts_season: true }
}

test "an answer lasts just as long as its week" {
  rule = "an answer lasts just as long as its week"
  expect broken_by_week("sam", :steward, week => { _ = week.answers.swap_remove("bo") }) == rule
  expect broken_by_week("sam", :steward, week => { week.id = "3" }) == rule
}

test "a count or an answer that changes gets a new revision" {
  broken = broken_by_week("sam", :steward, week => {
    match each("recounted", "added", "cleared", "answered") {
      "recounted" => week.picked["kale"] = 9
      "added" => week.picked["leeks"] = 9
      "cleared" => _ = week.picked.swap_remove("kale")
      else => week.answers[each("ann", "ed")] = Answer {
        ..new_answer(false, "sam"),
        stamp: Stamp {},
      }
    }
  })

  expect broken == "a count or an answer that changes gets a new revision"
}

test "only a steward can confirm a division" {
  expect broken_by_confirming(among(fair_order)) is none
  expect broken_by("ann", :member, db => save_week(edit db, "2", confirmed(among(fair_order))))
    == "only a steward can confirm a division"
}

test "a confirmed division never changes" {
  (rule, other) = ("a confirmed division never changes", confirmed(among(fair_order)))
  expect broken_by("sam", :admin, db => db.divided.put("1", other)) == rule
  expect broken_by("sam", :admin, db => db.divided.remove("1")) == rule
  expect broken_by("bo", :admin, db => db.rankings_used.put(("1", "bo"), ranking("bo", []))) == rule
  expect broken_by("bo", :admin, db => db.rankings_used.remove(("1", "bo"))) == rule
  expect broken_by("cy", :admin, db => give_reason(edit db, "1", "cy", :said_away)) == rule
  expect broken_by("cy", :admin, db => db.absences.remove(("1", "cy"))) == rule
}

test "no crop is handed out beyond what was picked" {
  (rule, too_much) = ("no crop is handed out beyond what was picked", among(fair_order, kale: 3))
  expect broken_by_confirming(too_much) == rule
  expect broken_by_confirming(Division { ..too_much, harvest: among(fair_order).harvest }) == rule
  expect broken_by_confirming(Division { ..too_much, harvest: Map() }) == rule
}

test "every crop that was picked is divided" {
  var renamed = harvest_of([("figs", 1), ("kale", 2)]), without_figs = copy renamed
  renamed["figs"].name = "plums"
  _ = without_figs.swap_remove("figs")
  kale_only = among(fair_order, choices: ["kale"])
  expect broken_by_confirming(Division { ..kale_only, harvest: each(without_figs, renamed) })
    == "every crop that was picked is divided"
}

test "only a member has a place, and just one" {
  expect broken_by_confirming(among([("bo", 1), ("ann", 0), (each("ann", "di"), 0)]))
    == "only a member has a place, and just one"
}

test "someone who is away gets no basket and no miss" {
  expect broken_by_confirming(among([("bo", 1), ("ann", 0), (each("cy", "ed"), 0)]))
    == "someone who is away gets no basket and no miss"
}

test "a yes for another day gets no basket and no miss" {
  var before = sample_garden(), week = sample_week()
  week.answers["ann"].day = time.date(Moment.epoch())
  before.open_week = week
  expect broken_from(before, "sam", :steward, db => confirm(edit db, among(fair_order)))
    == "someone who is away gets no basket and no miss"
}

test "every member who is coming takes turns" {
  expect broken_by_confirming(among([("ann", 0)])) == "every member who is coming takes turns"
}

test "members with more misses start earlier" {
  expect broken_by_confirming(among([("ann", 0), ("bo", each(0, 1))]))
    == "members with more misses start earlier"
}

// In a new season nobody has a miss. Bo started after Ann last week, and Ed joined before Cy.
test "a tie goes to whoever started later, or joined first" {
  var before = sample_garden(), week = OpenWeek { ..sample_week(), starts_season: true }
  for id in ["cy", "ed"] {
    week.answers[id] = Answer { is_coming: true, given_by: id, day: week.day }
  }

  before.open_week = week
  _ = before.gardeners.update("cy", cy => { cy.joined += 1h })

  order = each("bo ann ed cy", "ann bo ed cy", "bo ed ann cy", "bo ann cy ed")
  divided = among(order.words().list().map(id => (Text(id), Size(0))))
  broken = broken_from(before, "sam", :steward, db => confirm(edit db, divided, season: 2))
  if order == "bo ann ed cy" {
    expect broken is none
  } else {
    expect broken == "a tie goes to whoever started later, or joined first"
  }
}

test "baskets and misses come from taking turns" {
  var divided = among(fair_order)
  match each("nothing", "waste", "out of turn", "wrong ranking", "extra miss", "lost miss") {
    "nothing" => divided.picks.clear()
    "waste" => _ = divided.picks.pop()
    "out of turn" => divided.picks[2].place = 0
    "wrong ranking" => divided = among(fair_order, choices: ["kale", "figs"])
    "extra miss" => divided.shares[0].first_choice = :missed
    else => divided.shares[1].first_choice = each(:received, :not_picked)
  }

  expect broken_by_confirming(divided) == "baskets and misses come from taking turns"
}

test "a week is divided by its members' limits and ticks, and saved with them" {
  var before = sample_garden(), limited = Ranking { crop_ids: usual_choices }
  limited.limits["kale"] = Limit { most: 1, takes_extras: true }
  for id in ["ann", "bo"] { before.rankings.put(id, Private(id, limited)) }
  before.open_week = OpenWeek { ..sample_week(), picked: Map.of([("kale", Quantity(3))], it => it) }
  takers = fair_order.map(((member_id, misses)) => Taker { member_id, misses, ranking: limited })

  var divided = division.divide(harvest_of([("kale", 3)]), takers), kept = copy limited
  fault = each("none", "past the limit", "no extras", "limit forgotten")
  match fault {
    "past the limit" => divided.picks[2].is_extra = false
    "no extras" => _ = divided.picks.pop()
    "limit forgotten" => kept.limits.clear()
    else => {}
  }

  broken = broken_from(before, "sam", :steward, db => {
    confirm(edit db, divided)
    for id in ["ann", "bo"] { db.rankings_used.put(("2", id), Private(id, kept)) }
  })

  match fault {
    "none" => expect broken is none
    "limit forgotten" => expect broken == "a week's rankings are those that it was divided by"
    else => expect broken == "baskets and misses come from taking turns"
  }
}

fn broken_by_confirming_and(make_edit: fn(edit State)) -> Text? {
  broken_by("sam", :steward, db => {
    confirm(edit db, among(fair_order))
    make_edit(edit db)
  })
}

test "a week is saved with just the rankings that it used" {
  rule = "a week's rankings are those that it was divided by"
  for wrong in [ranking("ann", ["kale"]), ranking("bo")] {
    expect broken_by_confirming_and(db => db.rankings_used.put(("2", "ann"), wrong)) == rule
  }

  expect broken_by_confirming_and(db => db.rankings_used.remove(("2", "ann")))
    == "each share is saved with a ranking"
  expect broken_by_confirming_and(db => db.rankings_used.put(("2", "cy"), ranking("cy"))) == rule
  for id in ["1", "2"] {
    expect broken_by("cy", :admin, db => db.rankings_used.put((id, "cy"), ranking("cy"))) == rule
  }
}

test "each member with no basket is given a reason" {
  expect broken_by_confirming_and(db => db.absences.remove(("2", each("cy", "ed"))))
    == "each member with no basket is given a reason"
}

test "a reason is what was so when its week was confirmed" {
  rule = "a reason is what was so when its week was confirmed"
  untrue: List<(Text, Absence)> = [
    ("ann", :said_away), ("cy", :no_answer), ("cy", :marked_away("sam")),
    ("cy", :marked_away("cy")), ("ed", :said_away), ("flo", :no_answer),
  ]
  for (id, reason) in untrue {
    expect broken_by_confirming_and(db => give_reason(edit db, "2", id, reason)) == rule
  }

  someone_elses = Private("ann", Absence.no_answer)
  expect broken_by_confirming_and(db => db.absences.put(("2", "ed"), someone_elses)) == rule
  for id in ["1", "2"] {
    expect broken_by("sam", :admin, db => give_reason(edit db, id, "ed", :no_answer)) == rule
  }
}

test "only the open week is confirmed, which closes it" {
  (rule, fair) = ("only the open week is confirmed, which closes it", confirmed(among(fair_order)))
  expect broken_by("sam", :steward, db => confirm(edit db, fair.division, id: "3")) == rule
  expect broken_by_confirming_and(db => save_week(edit db, "3", fair)) == rule
  expect broken_by_confirming_and(db => { db.open_week = sample_week() }) == rule
  for wrong in [
    DividedWeek { ..fair, day: time.date(Moment.epoch()) },
    DividedWeek { ..fair, note: "Hi" },
  ] {
    expect broken_by_confirming_and(db => db.divided.put("2", wrong)) == rule
  }
}

// Which seasons the open week may be saved in, after weeks that were in these.
fn seasons_allowed(earlier: [Int], starts_season: Bool) -> List<Int> {
  var before = sample_garden()
  before.open_week = OpenWeek { ..sample_week(), starts_season }
  before.divided.clear()
  for i, season in earlier {
    save_week(edit before, "{i}", DividedWeek { ..confirmed(among([])), season })
  }

  [0, 1, 2, 3, 4].filter(season => {
    broken = broken_from(before, "sam", :steward, db => {
      confirm(edit db, among([("ann", 0), ("bo", 0)]), season: season)
    })

    expect broken is none or broken == "a season lasts until a week is marked to start the next"
    broken is none
  })
}

test seasons_allowed {
  [], false     => [1]
  [], true      => [1]
  [1, 2], false => [2]
  [1, 2], true  => [3]
}

test "weeks count in the order that they were confirmed" {
  too_early = OpenWeek { ..sample_week(), id: each("0", "1"), answers: Map() }
  expect broken_by("sam", :steward, db => { db.open_week = too_early })
    == "the open week comes after every confirmed one"

  var before = sample_garden()
  before.open_week = OpenWeek { ..sample_week(), id: "0" }
  expect broken_from(before, "sam", :steward, db => confirm(edit db, among(fair_order), id: "0"))
    == "weeks count in the order that they were confirmed"
}

fn put_mark(edit db: State, week_id: Str, member_id: Str, is_uncollected: Bool = true) {
  stamp = db.basket_mark(week_id, member_id).stamp.next(1)
  db.basket_marks.put((week_id, member_id), BasketMark { is_uncollected, stamp })
}

test "only a steward can put a mark on or take one off" {
  (rule, is_uncollected) = ("only a steward can put a mark on or take one off", each(false, true))
  var before = sample_garden()
  if not is_uncollected { put_mark(edit before, "1", "bo") }
  for role in Role.all {
    broken = broken_from(before, "bo", role, db => put_mark(edit db, "1", "bo", is_uncollected))
    expect if role is :steward | :admin { broken is none } else { broken == rule }
  }
}

test "only a basket in a confirmed week is marked" {
  rule = "only a basket in a confirmed week is marked"
  for (week_id, member_id) in [("1", "cy"), ("1", "flo"), ("2", "bo"), ("3", "bo")] {
    expect broken_by("sam", :steward, db => put_mark(edit db, week_id, member_id)) == rule
  }

  expect broken_by_confirming_and(db => put_mark(edit db, "2", "bo")) == rule
}

test "a mark that changes gets a new revision" {
  var before = sample_garden()
  put_mark(edit before, "1", "bo")
  broken = broken_from(before, "sam", :steward, db => {
    match each("added", "taken off", "removed") {
      "added" => db.basket_marks.put(("1", "ann"), BasketMark { is_uncollected: true })
      "taken off" => _ = db.basket_marks.update(("1", "bo"), it => { it.is_uncollected = false })
      else => db.basket_marks.remove(("1", "bo"))
    }
  })

  expect broken == "a mark that changes gets a new revision"
}
