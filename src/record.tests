import test_tabs { BrowserTab, css }
import server/scenarios { wait }
import ./account { joined }
import ./garden { Garden, come, confirm_week, first_week, open_week, pick, planted }
import ./main { play }
import ./people
import ./people { id_of, invited }

with scenarios

// Cy misses in the first week. In the second, Bo is away, Cy takes the only tomatoes, Ann misses,
// and Sam comes without a ranking.
fn two_weeks_on() -> Garden {
  garden = planted()
  _ = first_week(garden)
  confirm_week(garden.sam)
  come([garden.ann, garden.cy, garden.sam], open_week(garden.sam, "2027-03-13"))
  pick(garden.sam, [(garden.tomatoes, 1)])
  confirm_week(garden.sam)
  garden
}

fn rows(tab: BrowserTab) -> List<Text> {
  List.filled_by(tab.count(css(".record tbody tr")), i => {
    tab.texts(css(".record tbody tr:nth-child({i + 1}) :is(th, td)")).join(" ")
  })
}

test "the record shows each member's weeks, misses and next start" with test_tabs {
  play(() => {
    garden = two_weeks_on()
    wait(1h)
    _ = invited("di")
    tab = garden.bo.open_tab("/season")
    expect rows(tab) == [
      "ann 1st 1 2 ✓ ✕",
      "cy 2nd 1 2 ✕ ✓",
      "sam 3rd 0 1 – ?",
      "bo (you) 4th 0 1 ✓ –",
      "Admin 5th 0 0 – –",
      "di 6th 0 0 · ·",
    ]
    expect tab.texts(css(".stats dd")) == ["0", "1", "1", "4th"]
    expect garden.ann.open_tab("/season").texts(css(".stats dd")) == ["1", "1", "0", "1st"]
    expect tab.texts(css(".weeks :is(.mark, a, small)")).join(" | ")
      == "– | March 13, 2027 | 1 pick for 3 members | ✓ | March 6, 2027 | 8 picks for 3 members"

    tab.click("March 13, 2027")
    expect tab.texts(css(".owner :is(h3, small)")).join(", ")
      == "cy, 1 miss before, ann, No misses before, sam, No misses before"
  })
}

test "someone who has left keeps their record, but has no next start" with test_tabs {
  play(() => {
    garden = two_weeks_on()
    garden.sam.send(Server.people.set_disabled(garden.ann_id, true))
    expect rows(garden.bo.open_tab("/season")).last() == "ann Left 1 2 ✓ ✕"
    garden.sam.send(Server.people.set_disabled(garden.ann_id, false))
    expect rows(garden.bo.open_tab("/season")).first() == "ann 1st 1 2 ✓ ✕"
  })
}

test "sending an invitation again changes nobody's place or record" {
  play(() => {
    (garden, inviting) = (planted(), Server.people.invite("di", "di@example.com", :member))
    garden.sam.send(inviting)
    _ = invited("ed")
    _ = first_week(garden)
    confirm_week(garden.sam)
    as_it_was = garden.bo.send(Server.record.of_season(none))

    wait(24h * 8)  // The link has expired.
    garden.sam.send(inviting)
    expect garden.bo.send(Server.record.of_season(none)) == as_it_was
  })
}

test "a week spent waiting at the gate isn't a week away" {
  play(() => {
    (garden, di) = (planted(), joined("di"))
    _ = first_week(garden)
    confirm_week(garden.sam)
    wait(1h)
    garden.sam.send(Server.people.let_in(id_of(garden.sam, "di")))
    mine = di.send(Server.record.of_season(none)).members.first_where(it => it.is_me) else never
    expect mine.marks == [:not_joined]
  })
}

test "a new garden has an empty first season, and no other" with test_tabs {
  play(() => {
    (ann, _) = invited("ann")
    expect ann.open_tab("/season").is_visible("No harvest has been divided this season.")
    expect ann.open_tab("/season?number=2").is_visible("There's no such season.")
  })
}

test "a new season clears the misses, and the old one can still be read" with test_tabs {
  play(() => {
    garden = two_weeks_on()
    shed = garden.sam.open_tab("/harvest")
    shed.type("Pickup day", "2027-03-20")
    shed.click("Start a new season, with no misses")
    shed.click("Open the week")
    for name in ["bo", "cy"] { shed.click("{name} is coming") }
    pick(garden.sam, [(garden.tomatoes, 1)])
    confirm_week(garden.sam)

    // Cy's earlier miss no longer counted, so Bo went first.
    tab = garden.cy.open_tab("/season")
    expect rows(tab)
      == ["cy (you) 1st 1 1 ✕", "sam 2nd 0 0 –", "ann 3rd 0 0 –", "bo 4th 0 1 ✓", "Admin 5th 0 0 –"]
    tab.type("Which season", "Season 1")
    expect rows(tab) == ["ann 1 2 ✓ ✕", "cy (you) 1 2 ✕ ✓", "sam 0 1 – ?", "bo 0 1 ✓ –"]
  })
}

test "a new season that was started by mistake can be taken back" with test_tabs {
  play(() => {
    garden = two_weeks_on()
    _ = open_week(garden.sam, "2027-03-20")
    (shed, as_it_was) =
      (garden.sam.open_tab("/harvest"), garden.bo.send(Server.record.of_season(none)))
    for expected in [2, 1] {
      shed.click("Edit details")
      shed.click("Start a new season, with no misses")
      shed.click("Save details")
      expect garden.bo.send(Server.record.of_season(none)).season == expected
    }

    expect garden.bo.send(Server.record.of_season(none)) == as_it_was
  })
}
