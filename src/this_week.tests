import tasks
import test_tabs { css }
import server/scenarios { TestClient, becomes_true, wait }
import ./account { signed_in }
import ./baskets
import ./garden {
  Garden, baskets_in, come, confirm_week, date, first_week, mark, marking, move_day, open_week,
  pick, planted, previewed, rank,
}
import ./main { play }
import ./people

with scenarios

const march_6 = date("2027-03-06")

fn everyone(member: TestClient) -> List<Attendee> {
  (member.send(Server.this_week.get()) else panic("no week is open")).everyone
}

fn coming(member: TestClient) -> Text {
  everyone(member).filter(it => it.attendance is :coming).map(it => it.name).join(" ")
}

test "a member says whether they're coming, and sees where they'd start" with test_tabs {
  play(() => {
    Garden { sam, ann, bo, cy, .. } = planted()
    come([ann, cy], open_week(sam, "2027-03-06"))
    tab = bo.open_tab("/")
    expect tab.is_visible("No answer yet: Admin, sam, bo")
    tab.click("I'm coming")
    expect tab.is_visible("As things stand, you start 2nd.")
    expect tab.texts(css(".order .member-name")) == ["ann", "bo (you)", "cy"]
    tab.click("I'm away")
    expect tab.texts(css(".order .member-name")) == ["ann", "cy"] and tab.is_visible("Away: bo")
  })
}

test "a member's first choice is the highest of those that were picked" with test_tabs {
  play(() => {
    Garden { sam, ann, bo, basil, kale, pumpkins, tomatoes, .. } = planted()
    expect ann.open_tab("/").is_visible("The next harvest is still growing")
    _ = open_week(sam, "2027-03-06")
    pick(sam, [(basil, 3), (kale, 5), (tomatoes, 1), (pumpkins, 0)])
    rank(ann, [pumpkins, tomatoes, kale])
    expect ann.open_tab("/").texts(css(".picked :is(strong, small, .badge)")).join(", ")
      == "Tomatoes, 1 basket, 1st choice, Kale, 5 bunches, 2nd choice, Basil, 3 bunches"
    expect bo.open_tab("/").has_text(css(".alert"), "your basket would be empty")
  })
}

test "a steward can answer for a member, who sees that and can change it" with test_tabs {
  play(() => {
    Garden { sam, ann, .. } = planted()
    _ = open_week(sam, "2027-03-06")
    (shed, tab) = (sam.open_tab("/harvest"), ann.open_tab("/"))
    shed.click("ann is coming")
    expect shed.is_visible("1 of 5 coming. No answer counts as away.")
    expect becomes_true(15s, () => tab.has_text(css(".answer"), "sam answered for you."))
    tab.click("I'm away")
    expect not tab.has_text(css(".answer"), "sam answered for you.") and coming(sam) == ""
  })
}

test "a member can't answer for another, nor a steward over an answer that they haven't seen" {
  play(() => {
    Garden { sam, ann, bo, .. } = planted()
    id = open_week(sam, "2027-03-06")
    marking_away = marking(sam, "ann", false)
    expect bo.send(marking_away) fails e and e.kind is :forbidden
    come([ann], id)
    expect sam.send(marking_away) fails e and e.code == "changed_elsewhere"
    expect coming(sam) == "ann"
  })
}

test "answers that arrive together are all kept" {
  play(() => {
    Garden { sam, ann, bo, cy, .. } = planted()
    (id, members) = (open_week(sam, "2027-03-06"), [ann, bo, cy])
    _ = tasks.map_index(
      members.size,
      i => members[i].post_call(Server.this_week.answer(id, march_6, true)),
    )
    expect coming(sam) == "ann bo cy"
  })
}

test "an answer to a canceled week doesn't reach the next" {
  play(() => {
    Garden { sam, ann, bo, .. } = planted()
    canceled = open_week(sam, "2027-03-06")
    come([ann], canceled)
    sam.send(Server.weeks.cancel(Seen.of(sam.send(Server.weeks.plan()) else never)))
    _ = open_week(sam, "2027-03-06")
    expect come([bo], canceled) fails e and e.message.contains("confirmed or canceled")
    expect coming(sam) == ""
  })
}

test "someone whose account is disabled drops out of the week" {
  play(() => {
    Garden { sam, ann, ann_id, bo, .. } = planted()
    come([ann, bo], open_week(sam, "2027-03-06"))
    sam.send(Server.people.set_disabled(ann_id, true))
    expect coming(sam) == "bo"
  })
}

test "someone whose invitation is withdrawn drops out of the week" {
  play(() => {
    sam = planted().sam
    _ = open_week(sam, "2027-03-06")
    sam.send(Server.people.invite("di", "di@example.com", :member))
    di = everyone(sam).first_where(it => it.name == "di") else never
    mark(sam, "di", true)
    expect coming(sam) == "di"
    sam.send(Server.people.withdraw(di.id))
    expect coming(sam) == ""
  })
}

test "the starting order shows last week's miss" with test_tabs {
  play(() => {
    garden = planted()
    _ = first_week(garden)
    confirm_week(garden.sam)
    come([garden.ann, garden.bo, garden.cy], open_week(garden.sam, "2027-03-13"))
    expect garden.bo.open_tab("/").texts(css(".order :is(.rank, .member-name, .muted)")).join(", ")
      == "1, cy, 1 miss, 2, bo (you), No misses, 3, ann, No misses"
  })
}

test "a yes for one day doesn't count for another" {
  play(() => {
    garden = planted()
    id = first_week(garden)
    move_day(garden.sam, "2027-03-09")
    come([garden.ann, garden.bo], id)
    expect baskets_in(previewed(garden.sam).outcome)
      == ["ann: 2 Kale, 1 Tomatoes", "bo: 2 Kale, 1 Tomatoes"]
  })
}

test "a member whose answer is for another day is asked again, and stewards see it" with test_tabs {
  play(() => {
    garden = planted()
    id = first_week(garden)
    mark(garden.sam, "bo", false)
    move_day(garden.sam, "2027-03-09")
    come([garden.ann], id)
    (shed, tab) = (garden.sam.open_tab("/harvest"), garden.bo.open_tab("/"))
    expect shed.texts(css(".list :is(.member-name, small)")).join(", ")
      == "Admin, sam (you), ann, bo, Was away on Mar 6, cy, Was coming on Mar 6"
    expect tab.texts(css(".answer p"))
      == ["The pickup day has moved. Your answer was for Mar 6. Are you coming on Mar 9?"]
    expect tab.count(css(".answer [aria-pressed=true]")) == 0
    expect not garden.sam.open_tab("/").screen().contains("has moved")

    tab.click("I'm coming")
    expect tab.texts(css(".answer p")) == ["As things stand, you start 2nd."]
    shed.click("cy is coming")
    expect coming(garden.sam) == "ann bo cy"
    expect becomes_true(15s, () => shed.count(css(".list small")) == 0)
  })
}

test "moving the day back makes an answer count again, unless there's been another" {
  play(() => {
    garden = planted()
    id = first_week(garden)
    move_day(garden.sam, "2027-03-09")
    come([garden.bo], id)
    move_day(garden.sam, "2027-03-06")
    expect coming(garden.sam) == "ann cy"
    expect everyone(garden.sam).any(it => it.name == "bo" and it.attendance is :no_answer)
    confirm_week(garden.sam)
    expect baskets_in(garden.sam.send(Server.baskets.of_week(id)).outcome)
      == ["ann: 2 Kale, 1 Tomatoes", "cy: 2 Basil, 2 Kale, 1 Tomatoes"]
  })
}

test "an answer that arrives after the day has moved is refused" with test_tabs {
  play(() => {
    garden = planted()
    _ = first_week(garden)
    (person, address, button) =
      each((garden.cy, "/", "I'm coming"), (garden.sam, "/harvest", "cy is coming"))
    (tab, admin) = (person.open_tab(address), signed_in("admin"))
    tab.set_network(:late_request(3s))
    tab.click(button)
    move_day(admin, "2027-03-09")
    wait(5s)
    expect tab.screen().contains("The pickup day has moved. Check the new day, and answer again.")
    expect coming(admin) == ""
  })
}
