import ./division { harvest_of, taker }
import ./state { BasketMark }

// These people come, in this starting order, and all want figs. Those after the first `figs` miss.
fn week(came: [Str], figs: Int, season: Int = 1) -> DividedWeek {
  divided = division.divide(harvest_of([("fig", figs)]), came.map(id => taker(id, ["fig"])))
  DividedWeek {
    day: time.date(Moment.epoch()),
    note: "",
    season,
    confirmed_at: Moment.epoch(),
    division: divided,
  }
}

// They joined in the reverse of the alphabet's order. `uncollected` counts the weeks from 0.
fn order_after(weeks: [DividedWeek], season: Int = 1, uncollected: [(Int, Text)] = []) -> Text {
  var history = History { weeks: [], marks: BasketMarks() }
  for i, divided in weeks { history.weeks.push(("{i}", divided)) }
  for (i, id) in uncollected {
    history.marks.put(("{i}", id), BasketMark { is_uncollected: true })
  }

  var everyone = List<Standing>()
  for i, id in ["ann", "bo", "cy", "di"] {
    everyone.push(standing_of(id, Moment.epoch() + 1h * (9 - i), history, season))
  }

  starting_order(everyone).map(it => "{it.member_id}:{it.misses}").join(" ")
}

test "the first week goes by who joined first" { expect order_after([]) == "di:0 cy:0 bo:0 ann:0" }

test "more misses start earlier, and a week away is no miss" {
  history = [week(["di", "ann", "bo"], 1), week(["di", "ann"], 1), week(["ann", "di"], 2)]
  expect order_after(history) == "ann:2 bo:1 di:0 cy:0"
}

test "among equals, whoever started later the last time they came goes first" {
  expect order_after([week(["cy", "ann", "bo"], 3)]) == "bo:0 ann:0 cy:0 di:0"
  expect order_after([week(["cy", "ann", "bo"], 3), week(["ann", "cy"], 2)])
    == "bo:0 cy:0 ann:0 di:0"
}

test "a new season starts everyone at no misses" {
  history = [week(["ann", "bo"], 1), week(["bo", "ann"], 2, season: 2)]
  expect order_after(history, season: 2) == "ann:0 bo:0 di:0 cy:0"
}

test "a basket that wasn't collected is no miss, for that member in that week" {
  history = [week(["di", "ann", "bo"], 1), week(["di", "ann"], 1)]
  expect order_after(history, uncollected: [(0, "ann")]) == "bo:1 ann:1 di:0 cy:0"
  expect order_after(history, uncollected: [(1, "di")]) == "ann:2 bo:1 di:0 cy:0"
}

test "a basket that wasn't collected still gives the last start" {
  history = [week(["bo", "cy", "ann"], 3), week(["ann", "cy", "bo"], 3)]
  expect order_after(history, uncollected: [(1, each("ann", "bo"))]) == "bo:0 cy:0 ann:0 di:0"
}
