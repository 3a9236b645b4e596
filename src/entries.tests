// Counts, answers, limits and marks, entered faster than the network can save them.
import calls { Seen }
import test_server { NetworkMode }
import test_tabs { BrowserTab, becomes_true, css }
import server/scenarios { TestClient, wait }
import ./account { signed_in }
import ./basket_marks { after_march_6, shown_as_uncollected }
import ./garden {
  first_week, limits_of, mark_basket, new_screen, pick, planted, rank, say, set_limit, uncollected,
}
import ./main { play }
import ./this_week { Attendance }
import ./weeks

with scenarios

const kale_box = "Kale, in bunches"

fn count_slowly(tab: BrowserTab, count: Int) {
  tab.set_network(:late_request(3s), optional: true)
  tab.type(kale_box, "{count}")
  tab.press("tab")
}

fn saved_kale(steward: TestClient) -> Int {
  plan = steward.send(Server.weeks.plan()) else panic("no week is open")
  plan.harvest.first_where(line => line.crop.name == "Kale")?.picked else never
}

fn saved_for_ann(steward: TestClient) -> Attendance {
  week = steward.send(Server.this_week.get()) else panic("no week is open")
  week.everyone.first_where(it => it.name == "ann")?.attendance else never
}

fn complaints(tab: BrowserTab) -> List<Text> {
  tab.texts(css("[role=alert]")).filter(it => not it.is_blank())
}

test "a correction that's made before the first entry has saved is the one that stays"
    with test_tabs {
  play(() => {
    garden = planted()
    _ = first_week(garden)
    tab = garden.sam.open_tab("/harvest")
    for count in [21, 12] { count_slowly(tab, count) }
    for button in ["ann is away", "ann is coming"] {
      tab.set_network(:late_request(3s), optional: true)
      tab.click(button)
    }

    wait(20s)
    expect (saved_kale(garden.sam), saved_for_ann(garden.sam)) == (12, :coming)
    expect tab.value(kale_box) == "12" and complaints(tab) == []
  })
}

test "a correction doesn't overwrite a count that another steward saved first" with test_tabs {
  play(() => {
    garden = planted()
    _ = first_week(garden)
    (tab, admin) = (garden.sam.open_tab("/harvest"), signed_in("admin"))
    for count in [21, 12] { count_slowly(tab, count) }
    pick(admin, [(garden.kale, 9)])
    wait(20s)
    expect saved_kale(admin) == 9 and tab.value(kale_box) == "9"
    expect complaints(tab).any(it => it.contains("That crop's count has just been changed."))
  })
}

test "a third tap counts while the first is still being saved" with test_tabs {
  play(() => {
    garden = planted()
    _ = first_week(garden)
    (tab, away, coming) = each(
      (garden.sam.open_tab("/harvest"), "ann is away", "ann is coming"),
      (garden.ann.open_tab("/"), "I'm away", "I'm coming"),
    )
    tab.set_network(:late_request(3s))
    is_touch = each(false, true)
    for button in [away, coming, away] {
      if is_touch { tab.tap(button) } else { tab.click(button) }
      expect tab.attribute(button, "aria-pressed") == "true"
    }

    wait(20s)
    expect saved_for_ann(garden.sam) is :away and complaints(tab) == []
  })
}

test "a steward who has been told of another's count can then replace it" with test_tabs {
  play(() => {
    garden = planted()
    _ = first_week(garden)
    (tab, other) = (garden.sam.open_tab("/harvest"), signed_in("admin").open_tab("/harvest"))
    count_slowly(other, 21)
    wait(20s)
    for (steward, count) in [(tab, 9), (other, 12), (tab, 7)] {
      before = saved_kale(garden.sam)
      count_slowly(steward, count)
      wait(5s)
      expect saved_kale(garden.sam) == before and complaints(steward) != []
      expect steward.value(kale_box) == "{before}"
      while complaints(steward) != [] { steward.click(css("[role=alert]:first-of-type button")) }
      count_slowly(steward, count)
      wait(5s)
      expect saved_kale(garden.sam) == count and complaints(steward) == []
    }
  })
}

// Her answer looks just like Sam's own, and comes with its reply.
test "a correction doesn't overwrite what the member said during the first tap" with test_tabs {
  play(() => {
    garden = planted()
    (id, tab) = (first_week(garden), garden.sam.open_tab("/harvest"))
    tab.set_network(:late_reply(3s))
    tab.click("ann is away")
    say(garden.ann, id, false)
    wait(20s)
    tab.click("ann is coming")
    expect saved_for_ann(garden.sam) is :away and complaints(tab) != []
    tab.click("ann is coming")
    expect saved_for_ann(garden.sam) is :coming and complaints(tab) == []
  })
}

test "the second half of a double press doesn't overwrite what the first was refused for"
    with test_tabs {
  play(() => {
    garden = planted()
    (id, tab) = (first_week(garden), garden.sam.open_tab("/harvest"))
    say(garden.ann, id, false)
    wait(5s)
    if each(false, true) {
      tab.double_click("ann is coming")
    } else {
      for _ in 0..2 { tab.tap("ann is coming") }
    }

    wait(5s)
    expect saved_for_ann(garden.sam) is :away and complaints(tab) != []
  })
}

test "a count that's hidden behind an unsaved correction isn't overwritten" with test_tabs {
  play(() => {
    garden = planted()
    _ = first_week(garden)
    (tab, admin) = (garden.sam.open_tab("/harvest"), signed_in("admin"))
    count_slowly(tab, 21)
    tab.set_network(:lost_request(3), only: `"count":12`)
    tab.type(kale_box, "12")
    tab.press("tab")
    pick(admin, [(garden.kale, 9)])
    wait(5s)
    expect tab.value(kale_box) == "12"
    tab.type(kale_box, "13")
    tab.press("tab")
    wait(40s)
    expect saved_kale(admin) == 9 and tab.value(kale_box) == "9" and complaints(tab) != []
  })
}

type Lag = prompt | late_request | late_reply | lost_request | lost_reply | repeat

table Pause      | time: Duration {
  no_pause       | 0s
  moment         | 1s
  while_it_saves | 10s
}

// There are few, so that entries often repeat each other. The week starts with four.
table Kale | count: Int {
  zero     | 0
  four     | 4
  twelve   | 12
}

data Entry<T> { value: T, lag: Lag, after: Pause }
type Counts = List<Entry<Kale>> where 1 <= it.size <= 4
type Taps = List<Entry<Bool>> where 1 <= it.size <= 4

fn get_ready<T>(tab: BrowserTab, entry: Entry<T>) {
  wait(entry.after.time)
  mode: NetworkMode = match entry.lag {
    :prompt => :ok
    :late_request => :late_request(3s)
    :late_reply => :late_reply(3s)
    :lost_request => :lost_request(1)
    :lost_reply => :lost_reply(1)
    :repeat => :repeat(3s)
  }

  tab.set_network(mode, optional: true)
}

// This stays in the box after the last. Returns that count.
fn type_counts(tab: BrowserTab, counts: Counts) -> Int {
  for i, entry in counts {
    get_ready(tab, entry)
    tab.type(kale_box, "{entry.value.count}")
    if i + 1 < counts.size { tab.press("tab") }
  }

  counts.last()?.value.count else never
}

// Returns the last answer.
fn tap_answers(tab: BrowserTab, taps: Taps, coming: Str, away: Str) -> Attendance {
  for entry in taps {
    get_ready(tab, entry)
    tab.click(if entry.value { coming } else { away })
  }

  if taps.last()?.value == true { :coming } else { :away }
}

test "a steward's last count is saved, with no complaint" (counts: Counts) with test_tabs {
  set_time_limit(2m)
  play(() => {
    garden = planted()
    _ = first_week(garden)
    tab = garden.sam.open_tab("/harvest")
    last = type_counts(tab, counts)
    tab.press("tab")
    wait(20s)
    expect saved_kale(garden.sam) == last and complaints(tab) == []
    expect (tab.value(kale_box).to_int() else 0) == last
  })
}

test "entries for several crops and members don't get in each other's way" with test_tabs {
  play(() => {
    garden = planted()
    _ = first_week(garden)
    tab = garden.sam.open_tab("/harvest")
    entry = Entry {
      value: (),
      lag: each(:late_request, :late_reply),
      after: each(:no_pause, :moment),
    }

    for (count, answer) in [(21, "away"), (12, "coming"), (7, "away")] {
      for box in [kale_box, "Basil, in bunches"] {
        get_ready(tab, entry)
        tab.type(box, "{count}")
        tab.press("tab")
      }

      for name in ["ann", "bo"] {
        get_ready(tab, entry)
        tab.click("{name} is {answer}")
      }

      if count == 12 { wait(20s) }
    }

    wait(20s)
    expect complaints(tab) == []
    tab.reload()
    expect tab.value(kale_box) == "7" and tab.value("Basil, in bunches") == "7"
    expect tab.is_visible("1 of 5 coming. No answer counts as away.")
  })
}

test "the last tap is saved, with no complaint" (taps: Taps, is_steward: Bool) with test_tabs {
  set_time_limit(2m)
  play(() => {
    garden = planted()
    _ = first_week(garden)
    (tab, coming, away) = if is_steward {
      (garden.sam.open_tab("/harvest"), "ann is coming", "ann is away")
    } else {
      (garden.ann.open_tab("/"), "I'm coming", "I'm away")
    }

    last = tap_answers(tab, taps, coming, away)
    wait(20s)
    expect saved_for_ann(garden.sam) == last and complaints(tab) == []
    expect tab.attribute(if last is :coming { coming } else { away }, "aria-pressed") == "true"
  })
}

// Tries again if an entry arrives between looking and saving. Returns the count that it replaced.
fn recount_kale(steward: TestClient, count: Int) -> Int {
  loop {
    plan = steward.send(Server.weeks.plan()) else never
    line = plan.harvest.first_where(it => it.crop.name == "Kale") else never
    steward.send(
      Server.weeks.set_count(plan.id, Seen.of(line), new_screen(), count)
    ) catch refusal {
      expect refusal.code == "changed_elsewhere"
      continue
    }

    return line.picked
  }
}

// Sam can't have seen the other count, since it's saved after Sam's last has been typed.
test "no count overwrites one that the steward hasn't seen" (
  counts: Counts,
  other: Kale,
  is_still_typing: Bool,
  is_own_laptop: Bool,
) with test_tabs {
  set_time_limit(2m)
  play(() => {
    garden = planted()
    _ = first_week(garden)
    (tab, rival) =
      (garden.sam.open_tab("/harvest"), if is_own_laptop { garden.sam } else { signed_in("admin") })
    last = type_counts(tab, counts)
    if not is_still_typing { tab.press("tab") }
    was_saved = recount_kale(rival, other.count) == last
    if is_still_typing {
      wait(20s)
      tab.press("tab")
    }

    wait(20s)
    expect saved_kale(rival) == other.count and (tab.value(kale_box).to_int() else 0) == other.count
    expect was_saved or last == other.count or complaints(tab) != []
  })
}

test "no tap overwrites an answer that the steward hasn't seen" (taps: Taps, is_coming: Bool)
    with test_tabs {
  set_time_limit(2m)
  play(() => {
    garden = planted()
    (id, tab) = (first_week(garden), garden.sam.open_tab("/harvest"))
    _ = tap_answers(tab, taps, "ann is coming", "ann is away")
    say(garden.ann, id, is_coming)
    wait(20s)
    week = garden.ann.send(Server.this_week.get()) else never
    expect (saved_for_ann(garden.sam) is :coming) == is_coming and week.answered_for_me is none

    // Sam is told just if a tap wasn't saved. Ann gave two of the answers.
    lines = (garden.sam.send(Server.this_week.roll_call()) else never).lines
    answers = lines.first_where(it => it.member.name == "ann")?.revision else never
    expect (answers - 2 == taps.size) == (complaints(tab) == [])
  })
}

const kale_limit = "Limit for Kale, in bunches"
const kale_tick = "I'll take extras of Kale"

fn enter_limit(tab: BrowserTab, typed: Str) {
  tab.type(kale_limit, typed)
  tab.press("tab")
}

test "a member sets, corrects, moves, clears and forgets a limit" with test_tabs {
  play(() => {
    garden = planted()
    _ = first_week(garden)
    tab = garden.ann.open_tab("/ranking")
    for typed in ["0", "100", "1.5", "some"] {
      enter_limit(tab, typed)
      expect complaints(tab)
        == ["Enter a whole number from 1 to 99, or leave it blank for no limit."]
      expect limits_of(garden.ann) == "" and tab.value(kale_limit) == ""
      expect tab.is_disabled(kale_tick)
    }

    tab.set_network(:late_request(3s))
    enter_limit(tab, "21")
    tab.type(kale_limit, "2")
    tab.set_network(:late_request(3s), optional: true)
    tab.click(kale_tick)
    expect tab.value(kale_limit) == "2" and tab.is_checked(kale_tick)
    wait(20s)
    expect limits_of(garden.ann) == "2 Kale with extras" and complaints(tab) == []

    tab.set_network(:ok)
    tab.click("Move Kale up")
    expect tab.texts(css(".ranked strong")) == ["Kale", "Tomatoes"]
    expect tab.value(kale_limit) == "2" and tab.is_checked(kale_tick)

    for typed in ["", "2"] { enter_limit(tab, typed) }
    expect limits_of(garden.ann) == "2 Kale" and not tab.is_checked(kale_tick)

    tab.click("Take Kale off my list")
    tab.click("Add Kale")
    expect limits_of(garden.ann) == "" and tab.value(kale_limit) == ""
  })
}

test "a first limit can be ticked straight from its box" with test_tabs {
  play(() => {
    garden = planted()
    rank(garden.ann, [garden.kale])
    tab = garden.ann.open_tab("/ranking")
    tab.resize(390, 800)
    tab.set_network(:late_request(3s))
    tab.type(kale_limit, "2")
    match each("mouse", "finger", "keys") {
      "mouse" => tab.click(kale_tick)
      "finger" => tab.tap(kale_tick)
      else => for key in ["tab", "space"] { tab.press(key) }
    }

    wait(20s)
    expect limits_of(garden.ann) == "2 Kale with extras" and complaints(tab) == []
  })
}

test "a refused number leaves the limit, and its refusal outlasts a tick" with test_tabs {
  play(() => {
    garden = planted()
    rank(garden.ann, [garden.kale])
    set_limit(garden.ann, garden.kale, 4)
    tab = garden.ann.open_tab("/ranking")
    tab.type(kale_limit, "100")
    tab.click(kale_tick)
    expect limits_of(garden.ann) == "4 Kale with extras" and tab.value(kale_limit) == "4"
    expect complaints(tab) != []
  })
}

test "selecting a limit's text doesn't drag its row" with test_tabs {
  play(() => {
    garden = planted()
    rank(garden.ann, [garden.kale, garden.basil])
    tab = garden.ann.open_tab("/ranking")
    tab.drag(kale_limit, css("p", showing: "Changes are saved as you go"))
    wait(1s)
    expect tab.texts(css(".ranked strong")) == ["Kale", "Basil"]
  })
}

type Herb = basil | kale

// A count of zero stands for a blank.
type LimitStep = enters(Herb, Kale) | presses_tick(Herb) | moves_up(Herb)
type LimitSteps = List<Entry<LimitStep>> where 1 <= it.size <= 6

test "a member's last limits and ticks are saved, with no complaint" (steps: LimitSteps)
    with test_tabs {
  set_time_limit(2m)
  play(() => {
    garden = planted()
    rank(garden.ann, [garden.basil, garden.kale])
    set_limit(garden.ann, garden.kale, 4, takes_extras: true)
    (tab, names) = (garden.ann.open_tab("/ranking"), ["Basil", "Kale"])
    boxes = names.map(name => "Limit for {name}, in bunches")
    ticks = names.map(name => "I'll take extras of {name}")
    var typed: List<Text> = ["", "4"], is_ticked = [false, true]
    for step in steps {
      get_ready(tab, step)
      match step.value {
        :enters(herb, most) => {
          typed[Int(herb)] = if most is :zero { "" } else { "{most.count}" }
          if most is :zero { is_ticked[Int(herb)] = false }
          tab.type(boxes[Int(herb)], typed[Int(herb)])
          tab.press("tab")
        }
        :presses_tick(herb) if typed[Int(herb)] != "" => {
          is_ticked[Int(herb)] = not is_ticked[Int(herb)]
          tab.click(ticks[Int(herb)])
        }
        :moves_up(herb) if tab.texts(css(".ranked strong"))[1] == names[Int(herb)] =>
          tab.click("Move {names[Int(herb)]} up")
        else => {}
      }

      expect boxes.map(box => tab.value(box)) == typed
      expect ticks.map(tick => tab.is_checked(tick)) == is_ticked
    }

    wait(30s)
    expect complaints(tab) == []
    tab.set_network(:ok)
    tab.reload()
    expect boxes.map(box => tab.value(box)) == typed
    expect ticks.map(tick => tab.is_checked(tick)) == is_ticked
  })
}

test "on a slow phone, a mark can be taken off at once and put on another basket" with test_tabs {
  play(() => {
    (garden, id) = after_march_6()
    tab = garden.sam.open_tab("/season/weeks/{id}")
    tab.resize(390, 800)
    (is_touch, mode) = (each(false, true), each(NetworkMode.late_request(3s), :late_reply(3s), :ok))
    for (button, marked) in [
      ("Mark not collected: bo", "bo"),
      ("Take the mark off: bo", ""),
      ("Mark not collected: ann", "ann"),
    ] {
      tab.set_network(mode, optional: true)
      if is_touch { tab.tap(button) } else { tab.click(button) }
      expect shown_as_uncollected(tab).join(" ") == marked and complaints(tab) == []
    }

    wait(20s)
    expect uncollected(garden.ann, id) == ["ann"]
    expect shown_as_uncollected(tab) == ["ann"] and complaints(tab) == []
  })
}

test "another steward's mark, once it's showing, comes off with one press" with test_tabs {
  play(() => {
    (garden, id) = after_march_6()
    tab = garden.sam.open_tab("/season/weeks/{id}")
    mark_basket(signed_in("admin"), id, "bo", true)
    wait(20s)
    tab.click("Take the mark off: bo")
    expect uncollected(garden.ann, id) == [] and complaints(tab) == []
  })
}

table Owner | position: Int {
  ann       | 1
  bo        | 2
}

type Presses = List<Entry<Owner>> where 1 <= it.size <= 6

// The basket's button, whatever it says.
fn button_of(owner: Owner) -> Text { css(".baskets > li:nth-child({owner.position}) button") }

test "each basket's last press is saved, with no complaint" (presses: Presses) with test_tabs {
  set_time_limit(2m)
  play(() => {
    (garden, id) = after_march_6()
    tab = garden.sam.open_tab("/season/weeks/{id}")
    var marked = List<Text>()
    for done, entry in presses {
      get_ready(tab, entry)
      tab.click(button_of(entry.value))
      marked = Owner.all
        .filter(owner => presses[..done + 1].count(it => it.value == owner) % 2 == 1)
        .map(owner => Text(owner.name))
      expect shown_as_uncollected(tab) == marked
    }

    wait(40s)
    expect uncollected(garden.ann, id) == marked
    expect shown_as_uncollected(tab) == marked and complaints(tab) == []
  })
}

test "a mark that comes just as a steward presses isn't taken off, and they're told"
    with test_tabs {
  play(() => {
    (garden, id) = after_march_6()
    tab = garden.sam.open_tab("/season/weeks/{id}")
    mark_basket(each(signed_in("admin"), garden.sam), id, "bo", true)
    expect becomes_true(20s, () => tab.is_visible("Take the mark off: bo"))
    tab.press_in(button_of(:bo), "enter")
    wait(2s)
    expect uncollected(garden.ann, id) == ["bo"] and shown_as_uncollected(tab) == ["bo"]
    expect complaints(tab).any(it => it.contains("That basket's mark has just been changed."))

    tab.press_in(button_of(:bo), "enter")
    expect uncollected(garden.ann, id) == [] and complaints(tab) == []
  })
}

test "a press doesn't overwrite a change that left the mark looking the same" with test_tabs {
  play(() => {
    ((garden, id), admin) = (after_march_6(), signed_in("admin"))
    tab = garden.sam.open_tab("/season/weeks/{id}")
    tab.set_network(:late_reply(3s))
    tab.click("Mark not collected: bo")
    for is_uncollected in [false, true] { mark_basket(admin, id, "bo", is_uncollected) }
    wait(20s)
    tab.click("Take the mark off: bo")
    wait(2s)
    expect uncollected(admin, id) == ["bo"] and complaints(tab) != []
    tab.click("Take the mark off: bo")
    expect uncollected(admin, id) == [] and complaints(tab) == []
  })
}

test "presses that are still on their way don't overwrite another steward's mark" with test_tabs {
  play(() => {
    ((garden, id), admin) = (after_march_6(), signed_in("admin"))
    tab = garden.sam.open_tab("/season/weeks/{id}")
    tab.set_network(:late_request(10s))
    tab.click("Mark not collected: bo")
    mark_basket(admin, id, "bo", true)
    wait(each(0s, 8s))
    tab.click("Take the mark off: bo")
    wait(30s)
    expect uncollected(admin, id) == ["bo"] and shown_as_uncollected(tab) == ["bo"]
    expect complaints(tab) != []
    tab.click("Take the mark off: bo")
    expect uncollected(admin, id) == []
  })
}
