import calls { Seen }
import test_tabs { BrowserTab, css }
import server/scenarios { TestClient, kill, start, wait }
import ./account { joined }
import ./basket_marks { after_march_6, get_ready }
import ./garden {
  Garden, baskets_in, come, confirm_week, date, first_week, mark_basket, open_week, pick, planted,
  previewed, uncollected,
}
import ./dividing
import ./main { play }
import ./people
import ./people { id_of, invited }
import ./weeks { WeekDetails }

with scenarios

// Cy misses in the first week. In the second, Bo is away, Cy takes the only tomatoes, Ann misses,
// and Sam comes without a ranking.
fn two_weeks_on() -> Garden {
  garden = planted()
  _ = first_week(garden)
  confirm_week(garden.sam)
  come([garden.ann, garden.cy, garden.sam], open_week(garden.sam, "2027-03-13"))
  pick(garden.sam, [(garden.tomatoes, 1)])
  confirm_week(garden.sam)
  garden
}

fn rows(tab: BrowserTab) -> List<Text> {
  List.filled_by(tab.count(css(".record tbody tr")), i => {
    tab.texts(css(".record tbody tr:nth-child({i + 1}) :is(th, td)")).join(" ")
  })
}

test "the record shows each member's weeks, misses and next start" with test_tabs {
  play(() => {
    garden = two_weeks_on()
    wait(1h)
    _ = invited("di")
    tab = garden.bo.open_tab("/season")
    expect rows(tab) == [
      "ann 1st 1 2 ✓ ✕",
      "cy 2nd 1 2 ✕ ✓",
      "sam 3rd 0 1 – ?",
      "bo (you) 4th 0 1 ✓ –",
      "Admin 5th 0 0 – –",
      "di 6th 0 0 · ·",
    ]
    expect tab.texts(css(".stats dd")) == ["0", "1", "1", "4th"]
    expect garden.ann.open_tab("/season").texts(css(".stats dd")) == ["1", "1", "0", "1st"]
    expect tab.texts(css(".weeks :is(.mark, a, small)")).join(" | ")
      == "– | March 13, 2027 | 1 pick for 3 members | ✓ | March 6, 2027 | 8 picks for 3 members"

    tab.click("March 13, 2027")
    expect tab.texts(css(".owner :is(h3, small)")).join(", ")
      == "cy, 1 miss before, ann, No misses before, sam, No misses before"
  })
}

test "someone who has left keeps their record, but has no next start" with test_tabs {
  play(() => {
    garden = two_weeks_on()
    garden.sam.send(Server.people.set_disabled(garden.ann_id, true))
    expect rows(garden.bo.open_tab("/season")).last() == "ann Left 1 2 ✓ ✕"
    garden.sam.send(Server.people.set_disabled(garden.ann_id, false))
    expect rows(garden.bo.open_tab("/season")).first() == "ann 1st 1 2 ✓ ✕"
  })
}

test "sending an invitation again changes nobody's place or record" {
  play(() => {
    (garden, inviting) = (planted(), Server.people.invite("di", "di@example.com", :member))
    garden.sam.send(inviting)
    _ = invited("ed")
    _ = first_week(garden)
    confirm_week(garden.sam)
    as_it_was = garden.bo.send(Server.record.of_season(none))

    wait(24h * 8)  // The link has expired.
    garden.sam.send(inviting)
    expect garden.bo.send(Server.record.of_season(none)) == as_it_was
  })
}

test "a week spent waiting at the gate isn't a week away" {
  play(() => {
    (garden, di) = (planted(), joined("di"))
    _ = first_week(garden)
    confirm_week(garden.sam)
    wait(1h)
    garden.sam.send(Server.people.let_in(id_of(garden.sam, "di")))
    mine = di.send(Server.record.of_season(none)).members.first_where(it => it.is_me) else never
    expect mine.marks == [:not_joined]
  })
}

test "a new garden has an empty first season, and no other" with test_tabs {
  play(() => {
    (ann, _) = invited("ann")
    expect ann.open_tab("/season").is_visible("No harvest has been divided this season.")
    expect ann.open_tab("/season?number=2").is_visible("There's no such season.")
  })
}

test "a new season clears the misses, and the old one can still be read" with test_tabs {
  play(() => {
    garden = two_weeks_on()
    shed = garden.sam.open_tab("/harvest")
    shed.type("Pickup day", "2027-03-20")
    shed.click("Start a new season, with no misses")
    shed.click("Open the week")
    for name in ["bo", "cy"] { shed.click("{name} is coming") }
    pick(garden.sam, [(garden.tomatoes, 1)])
    confirm_week(garden.sam)

    // Cy's earlier miss no longer counted, so Bo went first.
    tab = garden.cy.open_tab("/season")
    expect rows(tab)
      == ["cy (you) 1st 1 1 ✕", "sam 2nd 0 0 –", "ann 3rd 0 0 –", "bo 4th 0 1 ✓", "Admin 5th 0 0 –"]
    tab.type("Which season", "Season 1")
    expect rows(tab) == ["ann 1 2 ✓ ✕", "cy (you) 1 2 ✕ ✓", "sam 0 1 – ?", "bo 0 1 ✓ –"]
  })
}

test "a new season that was started by mistake can be taken back" with test_tabs {
  play(() => {
    garden = two_weeks_on()
    _ = open_week(garden.sam, "2027-03-20")
    (shed, as_it_was) =
      (garden.sam.open_tab("/harvest"), garden.bo.send(Server.record.of_season(none)))
    for expected in [2, 1] {
      shed.click("Edit details")
      shed.click("Start a new season, with no misses")
      shed.click("Save details")
      expect garden.bo.send(Server.record.of_season(none)).season == expected
    }

    expect garden.bo.send(Server.record.of_season(none)) == as_it_was
  })
}

// A member's marks and figures, as they read them.
fn own_record(member: TestClient, season: Int = 1) -> Text {
  tab = member.open_tab("/season?number={season}")
  row = ".record tbody tr:has(.me)"
  marks = List.filled_by(tab.count(css("{row} .mark")), i => {
    tab.name_of(css("{row} .mark:nth-child({i + 1})"))
  })

  (came, figures) = (tab.texts(css("{row} .wide-only")), tab.texts(css(".stats dd")))
  tab.close()
  "{marks.join(", ")}; came {came[0]}, misses {figures[0]}, first choice {figures[1]}, away {figures[2]}"
}

test "a basket that wasn't collected counts as a week away, until its mark is taken off"
    with test_tabs {
  play(() => {
    (garden, id) = after_march_6()
    as_it_was = garden.bo.send(Server.record.of_season(none))
    came = "Mar 6: Got first choice; came 1, misses 0, first choice 1, away 0"
    mark_basket(garden.sam, id, "bo", true)
    if each(false, true) {
      kill()
      start([])
    }

    expect own_record(garden.bo) == "Mar 6: Away; came 0, misses 0, first choice 0, away 1"
    expect own_record(garden.ann) == came and own_record(garden.cy) == came

    mark_basket(garden.sam, id, "bo", false)
    expect own_record(garden.bo) == came
    expect garden.bo.send(Server.record.of_season(none)) == as_it_was
  })
}

test "a marked week still breaks ties, and the next week starts unmarked" with test_tabs {
  play(() => {
    (garden, id) = after_march_6()
    mark_basket(garden.sam, id, "bo", true)
    next_id = open_week(garden.sam, "2027-03-13")
    get_ready(garden, next_id)
    expect previewed(garden.sam).outcome.baskets.map(it => it.name) == ["cy", "bo", "ann"]
    confirm_week(garden.sam)
    expect uncollected(garden.ann, next_id) == []
    expect own_record(garden.bo)
      == "Mar 6: Away, Mar 13: Got first choice; came 1, misses 0, first choice 1, away 1"
  })
}

test "a mark in an earlier season changes only that season's record" with test_tabs {
  play(() => {
    (garden, id) = after_march_6()
    for (day, starts_season) in [("2027-03-13", false), ("2027-03-20", true)] {
      details = WeekDetails { day: date(day), starts_season }
      get_ready(garden, garden.sam.send(Server.weeks.open(details)))
      confirm_week(garden.sam)
    }

    mark_basket(garden.sam, id, "ann", true)
    expect own_record(garden.ann, season: 1)
      == "Mar 6: Away, Mar 13: Got first choice; came 1, misses 0, first choice 1, away 1"
    expect own_record(garden.ann, season: 2)
      == "Mar 20: Got first choice; came 1, misses 0, first choice 1, away 0"
  })
}

test "someone whose only basket wasn't collected stays in that season's record" with test_tabs {
  play(() => {
    (garden, id) = after_march_6()
    if each("she has left", "the season is over") == "she has left" {
      garden.sam.send(Server.people.set_disabled(garden.ann_id, true))
    } else {
      details = WeekDetails { day: date("2027-03-13"), starts_season: true }
      _ = garden.sam.send(Server.weeks.open(details))
    }

    mark_basket(garden.sam, id, "ann", true)
    expect rows(garden.bo.open_tab("/season?number=1"))
      .any(row => row.starts_with("ann ") and row.ends_with(" 0 0 –"))
  })
}

test "a miss doesn't count while its basket is marked" with test_tabs {
  play(() => {
    garden = planted()
    id = first_week(garden)
    confirm_week(garden.sam)
    get_ready(garden, open_week(garden.sam, "2027-03-13"))
    before = previewed(garden.sam)
    expect before.outcome.baskets.map(it => it.misses_before) == [1, 0, 0]

    mark_basket(garden.sam, id, "cy", true)
    expect own_record(garden.cy) == "Mar 6: Away; came 0, misses 0, first choice 0, away 1"
    expect previewed(garden.sam).outcome.baskets.map(it => it.misses_before) == [0, 0, 0]
    expect garden.sam.send(Server.dividing.confirm(Seen.of(before.proposal))) fails e
      and e.code == "changed_elsewhere"

    mark_basket(garden.sam, id, "cy", false)
    expect own_record(garden.cy)
      == "Mar 6: Missed first choice; came 1, misses 1, first choice 0, away 0"
    expect previewed(garden.sam) == before
  })
}
