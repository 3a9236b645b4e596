import test_tabs { css, open_tab }
import server/scenarios { TestClient, anonymous, becomes_true, checkpoint, wait }
import ./account { join_by_form, joined, mailed_code, signed_in }
import ./main { play }
import ./people
import ./reset
import ./roles { Role }

// Returns someone whom the admin has invited, and their account's id.
pub fn invited(name: Str, role: Role = :member) -> (TestClient, Text) {
  (admin, since) = (signed_in("admin"), checkpoint())
  admin.send(Server.people.invite(name, "{name}@example.com", role))
  anonymous().send(Server.reset.set_password(mailed_code(name, since), "a-password"))
  (signed_in(name), id_of(admin, name))
}

pub fn id_of(staff: TestClient, name: Str) -> Text {
  everyone = staff.send(Server.people.list())
  copy (everyone.first_where(it => it.email == "{name}@example.com") else panic("not listed")).id
}

test "an admin invites someone as a steward, demotes them, and disables them"
    with scenarios, test_tabs {
  play(() => {
    (office, since) = (signed_in("admin").open_tab("/account"), checkpoint())
    office.click("People")
    office.click("Invite someone")
    office.type("Their name", "ann")
    office.type("Their email", "ann@example.com")
    office.type("Their role", "steward")
    office.click("Invite")
    anonymous().send(Server.reset.set_password(mailed_code("ann", since), "a-password"))

    ann = signed_in("ann")
    expect ann.send(Server.people.list()).size == 2
    office.click("Change ann@example.com")
    office.click("Make member")
    expect ann.send(Server.people.list()) fails e and e.kind is :forbidden
    office.click("Change ann@example.com")
    office.click("Disable")
    expect ann.send(Server.people.list()) fails e and e.kind is :signed_out
  })
}

test "stewards can't give a role, or change their equals or an admin" with scenarios {
  play(() => {
    ((ann, _), _) = (invited("ann", :steward), invited("bo", :steward))
    inviting = Server.people.invite("cy", "cy@example.com", :steward)
    expect ann.send(inviting) fails e and e.kind is :forbidden
    for person in ann.send(Server.people.list()) {
      expect ann.send(Server.people.set_disabled(person.id, true)) fails e and e.kind is :forbidden
    }
  })
}

test "an admin can disable another, even the first, but not themselves" with scenarios {
  play(() => {
    ((ann, ann_id), first) = (invited("ann", :admin), signed_in("admin"))
    ann.send(Server.people.set_disabled(id_of(ann, "admin"), true))
    expect first.send(Server.people.list()) fails e and e.kind is :signed_out
    expect ann.send(Server.people.set_disabled(ann_id, true)) fails e and e.kind is :forbidden
  })
}

test "a newcomer sees the garden once a steward lets them in" with scenarios, test_tabs {
  play(() => {
    ((steward, _), tab) = (invited("sam", :steward), open_tab("/"))
    join_by_form(tab, "ann")
    expect tab.is_visible("A steward hasn't let you in yet.")
    shed = steward.open_tab("/people")
    expect shed.has_text(css(".waiting-count"), "1")
    shed.click("Let ann@example.com in")
    expect shed.count(css(".waiting-count")) == 0
    expect becomes_true(2m, () => tab.is_visible("Rank the crops"))
  })
}

test "nobody lets themselves in, and being let in late demotes nobody" with scenarios {
  play(() => {
    (admin, ann) = (signed_in("admin"), joined("ann"))
    ann_id = id_of(admin, "ann")
    expect ann.send(Server.people.let_in(ann_id)) fails e and e.kind is :forbidden
    admin.send(Server.people.set_role(ann_id, :steward))
    admin.send(Server.people.let_in(ann_id))
    expect ann.send(Server.account.me()).is_steward
  })
}

test "a late decision about a newcomer never undoes another, and says if it differs"
    with scenarios, test_tabs {
  play(() => {
    (admin, (sam, _), _) =
      (signed_in("admin"), invited("sam", each(:steward, :admin)), joined("ann"))
    (shed, ann_id) = (sam.open_tab("/people"), id_of(admin, "ann"))
    is_welcome = each(false, true)
    shed.set_network(:late_request(5s))
    shed.click(if is_welcome { "Let ann@example.com in" } else { "Turn ann@example.com away" })

    // If Ann is still a newcomer, she's been turned away.
    role = Role.all[each(0..Role.all.size)]
    admin.send(Server.people.set_role(ann_id, role))
    is_out = role is :newcomer or each(false, true)
    admin.send(Server.people.set_disabled(ann_id, is_out))

    as_decided = admin.send(Server.people.list())
    wait(8s)
    expect admin.send(Server.people.list()) == as_decided
    news = if is_out { "They've already been turned away." } else { "They've already been let in." }
    expect shed.has_text(css("body"), news) == (is_welcome == is_out)
  })
}
