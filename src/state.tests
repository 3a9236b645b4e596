// These tests break each rule in `State.rules` on purpose. The mutations never do, so nothing else
// would notice if a rule were weakened or removed. The same works for a rule that you add.

// Returns whether the rules let `user_id` make this edit.
fn is_allowed(user_id: Str, role: Int = 0, make_edit: fn(edit State)) -> Bool {
  before = State {}
  var after = copy before, tx = saved_state.fake_tx(user_id, Moment.epoch(), role)
  make_edit(edit after)
  saved_state.run_rules(before, after, edit tx)
  tx.broken_rule is none  // It's an Error, whose text() is the rule's message, or else its name.
}

fn gardener(takes_part: Bool) -> Gardener {
  Gardener { name: "Ann", joined: Moment.epoch(), takes_part }
}

test "only a steward can let someone in" {
  expect is_allowed("ann", db => db.gardeners.put("ann", gardener(false)))
  expect not is_allowed("ann", db => db.gardeners.put("ann", gardener(true)))
  expect not is_allowed("bo", db => db.gardeners.put("ann", gardener(false)))
  expect is_allowed("sam", Role.steward.rank(), db => db.gardeners.put("ann", gardener(true)))
}

test "only a steward can change the crops" {
  kale = Crop { name: "Kale", unit: :bunch, picture: :greens }
  expect is_allowed("sam", Role.steward.rank(), current => current.crops.put("kale", kale))
  expect not is_allowed("ann", current => current.crops.put("kale", kale))
}

test "only I can change my ranking" {
  (anns, bos) = (Private("ann", Ranking { crop_ids: [] }), Private("bo", Ranking { crop_ids: [] }))
  expect is_allowed("ann", db => db.rankings.put("ann", anns))
  expect not is_allowed("ann", db => db.rankings.put("ann", bos))
  expect not is_allowed("bo", Role.admin.rank(), db => db.rankings.put("ann", anns))
  expect not is_allowed("bo", Role.admin.rank(), db => db.rankings.put("ann", bos))
}

test "only a steward can change the week" {
  week = OpenWeek { id: "1", day: time.date(Moment.epoch()), note: "" }
  expect is_allowed("sam", Role.steward.rank(), db => { db.open_week = week })
  expect not is_allowed("ann", db => { db.open_week = week })
}
