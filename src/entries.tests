// A steward's counts and answers, entered faster than the network can save them.
import test_server { NetworkMode }
import test_tabs { BrowserTab, css }
import server/scenarios { TestClient, wait }
import ./account { signed_in }
import ./garden { first_week, pick, planted, say }
import ./main { play }
import ./this_week { Attendance }
import ./weeks

with scenarios

const kale_box = "Kale, in bunches"

fn count_slowly(tab: BrowserTab, count: Int) {
  tab.set_network(:late_request(3s), optional: true)
  tab.type(kale_box, "{count}")
  tab.press("tab")
}

fn saved_kale(steward: TestClient) -> Int {
  plan = steward.send(Server.weeks.plan()) else panic("no week is open")
  plan.harvest.first_where(line => line.crop.name == "Kale")?.picked else never
}

fn saved_for_ann(steward: TestClient) -> Attendance {
  week = steward.send(Server.this_week.get()) else panic("no week is open")
  week.everyone.first_where(it => it.name == "ann")?.attendance else never
}

fn complaints(tab: BrowserTab) -> List<Text> {
  tab.texts(css("[role=alert]")).filter(it => not it.is_blank())
}

test "a correction that's made before the first entry has saved is the one that stays"
    with test_tabs {
  play(() => {
    garden = planted()
    _ = first_week(garden)
    tab = garden.sam.open_tab("/harvest")
    for count in [21, 12] { count_slowly(tab, count) }
    for button in ["ann is away", "ann is coming"] {
      tab.set_network(:late_request(3s), optional: true)
      tab.click(button)
    }

    wait(20s)
    expect (saved_kale(garden.sam), saved_for_ann(garden.sam)) == (12, :coming)
    expect tab.value(kale_box) == "12" and complaints(tab) == []
  })
}

test "a correction doesn't overwrite a count that another steward saved first" with test_tabs {
  play(() => {
    garden = planted()
    _ = first_week(garden)
    (tab, admin) = (garden.sam.open_tab("/harvest"), signed_in("admin"))
    for count in [21, 12] { count_slowly(tab, count) }
    pick(admin, [(garden.kale, 9)])
    wait(20s)
    expect saved_kale(admin) == 9 and tab.value(kale_box) == "9"
    expect complaints(tab).any(it => it.contains("That crop's count has just been changed."))
  })
}

type Lag = prompt | late_request | late_reply | lost_request | lost_reply | repeat

table Pause      | time: Duration {
  no_pause       | 0s
  moment         | 1s
  while_it_saves | 10s
}

// There are few, so that entries often repeat each other. The week starts with four.
table Kale | count: Int {
  zero     | 0
  four     | 4
  twelve   | 12
}

data Entry<T> { value: T, lag: Lag, after: Pause }
type Counts = List<Entry<Kale>> where 1 <= it.size <= 4
type Taps = List<Entry<Bool>> where 1 <= it.size <= 4

fn get_ready<T>(tab: BrowserTab, entry: Entry<T>) {
  wait(entry.after.time)
  mode: NetworkMode = match entry.lag {
    :prompt => :ok
    :late_request => :late_request(3s)
    :late_reply => :late_reply(3s)
    :lost_request => :lost_request(1)
    :lost_reply => :lost_reply(1)
    :repeat => :repeat(3s)
  }

  tab.set_network(mode, optional: true)
}

// This stays in the box after the last. Returns that count.
fn type_counts(tab: BrowserTab, counts: Counts) -> Int {
  for i, entry in counts {
    get_ready(tab, entry)
    tab.type(kale_box, "{entry.value.count}")
    if i + 1 < counts.size { tab.press("tab") }
  }

  counts.last()?.value.count else never
}

// Returns the last answer.
fn tap_answers(tab: BrowserTab, taps: Taps, coming: Str, away: Str) -> Attendance {
  for entry in taps {
    get_ready(tab, entry)
    tab.click(if entry.value { coming } else { away })
  }

  if taps.last()?.value == true { :coming } else { :away }
}

test "a steward's last count is saved, with no complaint" (counts: Counts) with test_tabs {
  set_time_limit(2m)
  play(() => {
    garden = planted()
    _ = first_week(garden)
    tab = garden.sam.open_tab("/harvest")
    last = type_counts(tab, counts)
    tab.press("tab")
    wait(20s)
    expect saved_kale(garden.sam) == last and complaints(tab) == []
    expect (tab.value(kale_box).to_int() else 0) == last
  })
}

test "the last tap is saved, with no complaint" (taps: Taps, is_steward: Bool) with test_tabs {
  set_time_limit(2m)
  play(() => {
    garden = planted()
    _ = first_week(garden)
    (tab, coming, away) = if is_steward {
      (garden.sam.open_tab("/harvest"), "ann is coming", "ann is away")
    } else {
      (garden.ann.open_tab("/"), "I'm coming", "I'm away")
    }

    last = tap_answers(tab, taps, coming, away)
    wait(20s)
    expect saved_for_ann(garden.sam) == last and complaints(tab) == []
    expect tab.attribute(if last is :coming { coming } else { away }, "aria-pressed") == "true"
  })
}

// Sam can't have seen the other count, since it's saved after Sam's last has been typed.
test "no count overwrites one that the steward hasn't seen" (
  counts: Counts,
  other: Kale,
  is_still_typing: Bool,
  is_own_laptop: Bool,
) with test_tabs {
  set_time_limit(2m)
  play(() => {
    garden = planted()
    _ = first_week(garden)
    (tab, rival) =
      (garden.sam.open_tab("/harvest"), if is_own_laptop { garden.sam } else { signed_in("admin") })
    last = type_counts(tab, counts)
    if not is_still_typing { tab.press("tab") }
    was_saved = saved_kale(rival) == last
    pick(rival, [(garden.kale, other.count)])
    if is_still_typing {
      wait(20s)
      tab.press("tab")
    }

    wait(20s)
    expect saved_kale(rival) == other.count and (tab.value(kale_box).to_int() else 0) == other.count
    expect was_saved or last == other.count or complaints(tab) != []
  })
}

test "no tap overwrites an answer that the steward hasn't seen" (taps: Taps, is_coming: Bool)
    with test_tabs {
  set_time_limit(2m)
  play(() => {
    garden = planted()
    (id, tab) = (first_week(garden), garden.sam.open_tab("/harvest"))
    last = tap_answers(tab, taps, "ann is coming", "ann is away")
    was_saved = saved_for_ann(garden.sam) == last
    say(garden.ann, id, is_coming)
    wait(20s)
    week = garden.ann.send(Server.this_week.get()) else never
    expect (saved_for_ann(garden.sam) is :coming) == is_coming and week.answered_for_me is none
    expect was_saved or complaints(tab) != []
  })
}
