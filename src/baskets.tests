import calls { Edit, Seen }
import test_tabs { css, open_blank_tab }
import server/scenarios { TestClient, kill, start, wait }
import ./account { sign_in_by_form, signed_in }
import ./crops
import ./dividing
import ./garden {
  Garden, baskets_in, come, confirm_week, first_week, mark, move_day, open_week, pick, planted,
  previewed, say,
}
import ./main { play }
import ./people
import ./rankings
import ./record
import ./weeks

with scenarios

test "each member sees their own basket, and what became of their first choice" with test_tabs {
  play(() => {
    garden = planted()
    id = first_week(garden)
    expect garden.ann.open_tab("/season/weeks/{id}").is_visible("No such week has been confirmed.")
    confirm_week(garden.sam)

    cy = garden.cy.open_tab("/")
    expect cy.has_text(css(".verdict"), "You started 3rd and missed your first choice, Tomatoes.")
    expect cy.texts(css(".my-basket :is(strong, small)"))
      == ["Kale", "2 bunches · 2nd choice", "Basil", "2 bunches · 3rd choice"]
    cy.click("See everyone's")
    expect cy.texts(css(".baskets h3")) == ["ann", "bo", "cy (you)"]

    expect garden.bo.open_tab("/")
      .is_visible("You started 2nd and got your first choice, Tomatoes.")
    expect garden.sam.open_tab("/").has_text(css(".verdict"), "doesn't count as a miss")
  })
}

test "later changes to rankings and crops affect only future weeks" {
  play(() => {
    garden = planted()
    id = first_week(garden)
    confirm_week(garden.sam)
    as_confirmed = garden.cy.send(Server.baskets.of_week(id))

    garden.cy.send(Server.rankings.remove(garden.tomatoes))
    garden.sam.send(Server.crops.remove(Seen.of(garden.sam.send(Server.crops.list())[0])))
    come([garden.cy], open_week(garden.sam, "2027-03-13"))
    pick(garden.sam, [(garden.tomatoes, 2), (garden.kale, 1)])
    confirm_week(garden.sam)
    expect garden.cy.send(Server.baskets.of_week(id)) == as_confirmed
    expect baskets_in((garden.cy.send(Server.baskets.latest()) else never).outcome)
      == ["cy: 1 Kale"]
  })
}

test "a steward lands on the confirmed week, whatever the network does" with test_tabs {
  play(() => {
    garden = planted()
    id = first_week(garden)
    tab = garden.sam.open_tab("/harvest/preview")
    tab.click("Confirm the division")
    tab.set_network(each(:lost_request(1), :lost_reply(1), :repeat(5s)))
    tab.click("Confirm")
    wait(45s)
    expect tab.address() == "/season/weeks/{id}" and tab.count(css(".baskets h3")) == 3
  })
}

test "a division is saved whole, even if the server crashes or its disk fails" {
  set_time_limit(2m)
  play(() => {
    garden = planted()
    (id, shown) = (first_week(garden), previewed(garden.sam))
    confirming = Server.dividing.confirm(Seen.of(shown.proposal))
    same_call = garden.sam.with_header("idempotency-key", "first-week")
    _ = simulate(() => same_call.post_call(confirming))
    same_call.send(confirming)
    expect garden.sam.send(Server.baskets.of_week(id)).outcome == shown.outcome
    expect garden.sam.send(Server.weeks.plan()) is none
  })
}

test "a basket heads the first screen until its pickup day is over" with test_tabs {
  play(() => {
    garden = planted()
    _ = first_week(garden)
    confirm_week(garden.sam)
    wait(24h * 5)
    on_the_day = garden.ann.open_tab("/")
    expect on_the_day.texts(css(".banner :is(h1, h2)")).first() == "Your basket for Mar 6"
    on_the_day.close()
    wait(24h)
    expect garden.ann.open_tab("/").texts(css(".banner :is(h1, h2)"))
      == ["The next harvest is still growing", "Your basket for Mar 6"]
  })
}

test "confirming a later pickup doesn't hide a basket that's still to be collected" with test_tabs {
  play(() => {
    garden = planted()
    _ = first_week(garden)
    confirm_week(garden.sam)
    come([garden.bo], open_week(garden.sam, "2027-03-07"))
    pick(garden.sam, [(garden.kale, 1)])
    confirm_week(garden.sam)
    expect garden.ann.open_tab("/").texts(css(".verdict")).first()
      == "You started 1st and got your first choice, Tomatoes."
  })
}

type MarchDay = Int where 1 <= it <= 6
type Pickups = List<MarchDay> where 1 <= it.size <= 4

// The pickups are confirmed in any order, early on March 2 in UTC. In Honolulu it's still March 1.
test "the first screen has every basket that's waiting, or else the last" (
  pickups: Pickups,
  today: MarchDay,
) with test_tabs {
  set_time_limit(2m)
  play(() => {
    garden = planted()
    wait(18h)
    var days = List<Int>()
    for day in Set.of(pickups) {
      come([garden.ann], open_week(garden.sam, "2027-03-0{day}"))
      pick(garden.sam, [(garden.kale, 1)])
      confirm_week(garden.sam)
      days.push(day)
    }

    days.sort()
    wait(24h * (today - 1))
    tab = open_blank_tab()
    tab.set_time_zone("Pacific/Honolulu")
    tab.visit("/")
    sign_in_by_form(tab, "ann", "a-password")
    waiting = days.filter(day => day >= today).map(day => "Your basket for Mar {day}, ").join("")
    last = if waiting.is_empty() { ", Your basket for Mar {days.last() else never}" } else { "" }
    expect tab.texts(css(".banner :is(h1, h2)")).join(", ")
      == "{waiting}The next harvest is still growing{last}"
  })
}

// What a member reads of a confirmed week, which has to be the same on both screens.
fn verdict(member: TestClient, week_id: Str) -> Text {
  tab = member.open_tab("/")
  at_home = tab.texts(css(".verdict"))
  tab.visit("/season/weeks/{week_id}")
  expect tab.texts(css(".verdict")) == at_home
  tab.close()
  at_home.join(" ")
}

fn no_basket(reason: Str) -> Text {
  "You have no basket, because {reason}. It doesn't count as a miss."
}

test "a member who was overruled is told so, and still is later" with test_tabs {
  play(() => {
    garden = planted()
    id = first_week(garden)
    mark(garden.sam, "ann", false)
    say(garden.bo, id, false)
    confirm_week(garden.sam)
    expect baskets_in(garden.cy.send(Server.baskets.of_week(id)).outcome)
      == ["cy: 2 Basil, 4 Kale, 2 Tomatoes"]
    expect garden.cy.send(Server.record.of_season(none)).members.all(it => it.misses == 0)

    match each("at once", "restart", "next week") {
      "restart" => {
        kill()
        start([])
      }
      "next week" => come([garden.ann, garden.bo], open_week(garden.sam, "2027-03-13"))
      else => {}
    }

    expect verdict(garden.ann, id) == no_basket("sam marked you away")
    expect verdict(garden.bo, id) == no_basket("you said that you were away")
  })
}

test "a member whose yes was for another day has no basket and no miss" with test_tabs {
  play(() => {
    garden = planted()
    id = first_week(garden)
    move_day(garden.sam, "2027-03-09")
    come([garden.ann, garden.bo], id)
    confirm_week(garden.sam)
    expect verdict(garden.cy, id) == no_basket("you hadn't answered for that day")
    expect garden.cy.open_tab("/season").texts(css(".stats dd")).first() == "0"
    expect garden.cy.open_tab("/season/weeks/{id}")
      .has_text(css(".alert"), "Basil (2 bunches), Pumpkins (3 baskets)")
  })
}

type Happening =
  | says(is_coming: Bool)
  | is_marked(is_coming: Bool, is_by_admin: Bool)
  | day_moves
  | leaves_or_returns

type Happenings = List<Happening> where it.size <= 5

// Ann, and the open week, as NOTES.md has them. `said` is her latest answer's day and verdict.
data Story { day: Int = 6, is_member: Bool = true, said: (Int, Text)? = none }

const has_basket = "You started 1st, but hadn't ranked any of this harvest."

fn happen(what: Happening, garden: Garden, week_id: Str, edit story: Story) {
  match what {
    :says(is_coming) if story.is_member => {
      say(signed_in("ann"), week_id, is_coming)
      story.said =
        (story.day, if is_coming { has_basket } else { no_basket("you said that you were away") })
    }
    :is_marked(is_coming, is_by_admin) if story.is_member => {
      mark(if is_by_admin { signed_in("admin") } else { garden.sam }, "ann", is_coming)
      steward = if is_by_admin { "Admin" } else { "Samira" }
      story.said =
        (story.day, if is_coming { has_basket } else { no_basket("{steward} marked you away") })
    }
    :day_moves => {
      story.day = if story.day == 6 { 9 } else { 6 }
      move_day(garden.sam, "2027-03-0{story.day}")
    }
    :leaves_or_returns => {
      garden.sam.send(Server.people.set_disabled(garden.ann_id, story.is_member))
      story.is_member = not story.is_member
    }
    else => {}  // Nobody can answer for someone who has left.
  }
}

// Afterward Sam takes a new name, and more happens in the next week.
test "a member with no basket reads what really happened" (before: Happenings, after: Happenings)
    with test_tabs {
  set_time_limit(2m)
  play(() => {
    garden = planted()
    id = open_week(garden.sam, "2027-03-06")
    pick(garden.sam, [(garden.kale, 1)])
    var story = Story {}
    for what in before { happen(what, garden, id, edit story) }
    come([garden.bo], id)
    confirm_week(garden.sam)
    expected: Text = if not story.is_member {
      "You have no basket. It doesn't count as a miss."
    } else if story.said is some((day, told)) and day == story.day {
      copy told
    } else {
      no_basket("you hadn't answered for that day")
    }

    _ = garden.sam.send(Server.account.rename(Edit.of("sam", "Samira")))
    next_id = open_week(garden.sam, "2027-03-13")
    for what in after.filter(it => it is not :day_moves) {
      happen(what, garden, next_id, edit story)
    }

    garden.sam.send(Server.people.set_disabled(garden.ann_id, false))
    expect verdict(signed_in("ann"), id) == expected
  })
}
