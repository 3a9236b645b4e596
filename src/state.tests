// These tests break each rule in `State.rules` on purpose. The mutations never do, so nothing else
// would notice if a rule were weakened or removed.
import ./division { Division, Taker, harvest_of }

// Two bunches of kale have been picked. Ann and Bo are coming, and Cy is away.
fn sample_week() -> OpenWeek {
  var week = OpenWeek { id: "2", day: time.date(Moment.epoch()), note: "" }
  week.picked["kale"] = 2
  for id in ["ann", "bo", "cy"] {
    week.answers[id] = Answer { is_coming: id != "cy", given_by: id }
  }

  week
}

// Returns whether the rules let `user_id` make this edit. Bo missed the week before.
fn is_allowed(user_id: Str, role: Int = 0, make_edit: fn(edit State)) -> Bool {
  var before = State { open_week: sample_week() }
  before.gardeners.insert("bo", gardener(true))
  before.divided.insert("1", confirmed(kale_among([("ann", 0), ("bo", 0)], bunches: 1)))
  var after = copy before, tx = saved_state.fake_tx(user_id, Moment.epoch(), role)
  make_edit(edit after)
  saved_state.run_rules(before, after, edit tx)
  tx.broken_rule is none  // It's an Error, whose text() is the rule's message, or else its name.
}

fn gardener(takes_part: Bool) -> Gardener {
  Gardener { name: "Ann", joined: Moment.epoch(), takes_part }
}

test "only a steward can let someone in" {
  expect is_allowed("ann", db => db.gardeners.put("ann", gardener(false)))
  expect not is_allowed("ann", db => db.gardeners.put("ann", gardener(true)))
  expect not is_allowed("bo", db => db.gardeners.put("ann", gardener(false)))
  expect is_allowed("sam", Role.steward.rank(), db => db.gardeners.put("ann", gardener(true)))
}

test "only a steward can change the crops" {
  kale = Crop { name: "Kale", unit: :bunch, picture: :greens }
  expect is_allowed("sam", Role.steward.rank(), current => current.crops.put("kale", kale))
  expect not is_allowed("ann", current => current.crops.put("kale", kale))
}

test "only I can change my ranking" {
  (anns, bos) = (Private("ann", Ranking { crop_ids: [] }), Private("bo", Ranking { crop_ids: [] }))
  expect is_allowed("ann", db => db.rankings.put("ann", anns))
  expect not is_allowed("ann", db => db.rankings.put("ann", bos))
  expect not is_allowed("bo", Role.admin.rank(), db => db.rankings.put("ann", anns))
  expect not is_allowed("bo", Role.admin.rank(), db => db.rankings.put("ann", bos))
}

fn may_edit_week(user_id: Str, role: Role, make_edit: fn(edit OpenWeek)) -> Bool {
  var week = sample_week()
  make_edit(edit week)
  is_allowed(user_id, role.rank(), db => { db.open_week = week })
}

test "a member changes nothing of the week but their answer" {
  away = Answer { is_coming: false, given_by: "ann" }
  expect may_edit_week("ann", :member, week => { week.answers["ann"] = away })
  expect not may_edit_week("ann", :member, week => { week.answers["bo"] = away })
  expect not may_edit_week("ann", :member, week => { _ = week.answers.swap_remove("bo") })
  expect not may_edit_week("ann", :member, week => { week.picked["kale"] = 9 })
  expect may_edit_week("sam", :steward, week => { week.picked["kale"] = 9 })
  expect not is_allowed("ann", Role.member.rank(), db => { db.open_week = none })
}

// Each member comes with their misses so far.
fn kale_among(order: [(Text, Size)], bunches: Quantity = 2) -> Division {
  takers = order.map(((member_id, misses)) => Taker { member_id, misses, choices: ["kale"] })
  division.divide(harvest_of([("kale", bunches)]), takers)
}

fn confirmed(divided: Division) -> DividedWeek {
  at = Moment.epoch()
  DividedWeek { day: time.date(at), note: "", season: 1, confirmed_at: at, division: divided }
}

fn fair_division() -> Division { kale_among([("bo", 1), ("ann", 0)]) }

fn may_confirm(divided: Division, role: Role = :steward, id: Str = "2") -> Bool {
  is_allowed("sam", role.rank(), db => db.divided.put(id, confirmed(divided)))
}

test "only a steward can confirm a division" {
  expect may_confirm(fair_division())
  expect not may_confirm(fair_division(), :member)
}

test "a confirmed division never changes" {
  expect not may_confirm(fair_division(), :admin, id: "1")
  expect not is_allowed("sam", Role.admin.rank(), db => db.divided.remove("1"))
}

test "no crop is handed out beyond what was picked" {
  too_much = kale_among([("bo", 1), ("ann", 0)], bunches: 3)
  expect not may_confirm(too_much)
  expect not may_confirm(Division { ..too_much, harvest: fair_division().harvest })
  expect not may_confirm(Division { ..too_much, harvest: Map() })
}

test "someone who is away gets no basket and no miss" {
  expect not may_confirm(kale_among([("bo", 1), ("ann", 0), (each("cy", "a silent member"), 0)]))
}

test "members with more misses start earlier" {
  expect not may_confirm(kale_among([("ann", 0), ("bo", 1)]))
  expect not may_confirm(kale_among([("ann", 0), ("bo", 0)]))
}

test "every member who is coming takes turns" { expect not may_confirm(kale_among([("ann", 0)])) }
