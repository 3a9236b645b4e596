import calls { Edit, Seen }
import test_tabs
import server/access_test { Customer }
import server/scenarios { anonymous, checkpoint, wait }
import server/two_worlds
import ./account { joined, mailed_code, signed_in }
import ./basket_marks
import ./baskets
import ./crops
import ./dividing
import ./garden {
  come, confirm_week, date, first_week, marking, marking_basket, open_week, pick, plant, planted,
  previewed, rank, set_limit,
}
import ./main { play }
import ./people { id_of, invited }
import ./rankings
import ./record
import ./reset
import ./this_week
import ./weeks

// This fails if a member can see or change what's another's, or use what's only for stewards. It
// finds each export by itself, and the list has what the garden is meant to share.
test "each route keeps users apart" with scenarios {
  set_time_limit(5m)
  access_test.run(play, set_up_users, [
    :shared("/_calls/account/join"),
    :shared("/_calls/reset/*"),
    :shared("/_calls/baskets/*"),
    :shared("/_calls/record/of_season"),
    :shared("/_calls/this_week/get"),
    :shared("/_calls/this_week/answer"),
    // The crops are everyone's. A test below shows that how someone ranks them stays their own.
    :shared_reply("/_calls/rankings/mine"),
    :shared_input("/_calls/rankings/*", "crop_id"),
    :shared_input("/_calls/rankings/move", "above"),
  ])
}

// The test above lets a `:shared` route send anything. This one plays a scene twice, changing only
// a secret, and fails if any route then sends an outsider something different.
test "only stewards can tell what a member's email address is" with scenarios {
  set_time_limit(5m)
  two_worlds.run(play, worlds => {
    (admin, garden) = (signed_in("admin"), planted())
    _ = first_week(garden)
    outsiders = [copy garden.bo, anonymous()]
    _ = worlds.secretly_either(
      owner: admin,
      outsiders: outsiders,
      () => admin.post_call(Server.people.invite("Di", "di@example.com", :member)),
      () => admin.post_call(Server.people.invite("Di", "dy@example.com", :member)),
    )

    (proposal, plan) = (previewed(admin).proposal, admin.send(Server.weeks.plan()) else never)
    marking_di = marking(admin, "Di", true)
    marking_a_basket = Server.basket_marks.set(plan.id, garden.ann_id, Seen.of(0), 1, true)
    for outsider in outsiders {
      _ = outsider.post_call(Server.account.rename(Edit.of("bo", "di@example.com")))
      _ = outsider.post_call(marking_di)
      _ = outsider.post_call(marking_a_basket)
      _ = outsider.post_call(Server.dividing.confirm(Seen.of(proposal)))
      _ = outsider.post_call(Server.weeks.cancel(Seen.of(plan)))
    }
  })
}

// Ann's secret is a crop that isn't picked, since anyone may see what she's handed.
test "nobody else can tell more of a ranking than its baskets show" with scenarios {
  set_time_limit(10m)
  two_worlds.run(play, worlds => {
    garden = planted()
    week_id = first_week(garden)
    pick(garden.sam, [(garden.tomatoes, 2)])
    outsiders = [copy garden.sam, copy garden.bo, anonymous()]
    _ = worlds.secretly_either(
      owner: garden.ann,
      outsiders: outsiders,
      () => garden.ann.post_call(Server.rankings.add(garden.pumpkins)),
      () => garden.ann.post_call(Server.rankings.add(garden.basil)),
    )

    confirm_week(garden.sam)
    come([garden.ann, garden.bo], open_week(garden.sam, "2027-03-13"))
    pick(garden.sam, [(garden.kale, 2)])
    garden.bo.send(Server.rankings.move(garden.kale, garden.tomatoes))
    set_limit(garden.bo, garden.kale, 1)

    garden.sam.send(Server.people.invite("Di", "di@example.com", :member))
    invited_id = id_of(garden.sam, "di")
    marking_ann = marking_basket(garden.sam, week_id, "ann", true)
    for i, name in ["sam", "bo", "nobody"] {
      _ = outsiders[i].post_call(marking_ann)
      _ = outsiders[i].post_call(Server.account.rename(Edit.of(name, "ann")))
      for id in [garden.ann_id, invited_id] {
        _ = outsiders[i].post_call(Server.people.withdraw(id))
      }
    }
  })
}

// Ann gets one of the two tomatoes either way.
test "nobody else can tell more of a limit or a tick than the turns show" with scenarios {
  set_time_limit(10m)
  two_worlds.run(play, worlds => {
    garden = planted()
    week_id = first_week(garden)
    pick(garden.sam, [(garden.tomatoes, 2), (garden.kale, 9), (garden.basil, 2)])
    set_limit(garden.ann, garden.kale, 3)
    for member in [copy garden.bo, copy garden.cy] { set_limit(member, garden.kale, 2) }
    set_limit(garden.ann, garden.tomatoes, 5, takes_extras: true)
    seen = Seen.of(previewed(garden.sam).proposal)
    outsiders = [copy garden.sam, copy garden.bo, copy garden.cy, anonymous()]
    _ = worlds.secretly_either(
      owner: garden.ann,
      outsiders: outsiders,
      () => garden.ann.post_call(Server.rankings.change_limit(garden.tomatoes, :set(5))),
      () => garden.ann.post_call(Server.rankings.change_limit(garden.tomatoes, :clear)),
    )

    garden.sam.send(Server.dividing.confirm(seen))
    come([garden.ann, garden.bo], open_week(garden.sam, "2027-03-13"))
    pick(garden.sam, [(garden.tomatoes, 2)])
    garden.bo.send(Server.rankings.move(garden.kale, garden.tomatoes))
    marking_ann = marking_basket(garden.sam, week_id, "ann", true)
    for i, name in ["sam", "bo", "cy", "nobody"] {
      _ = outsiders[i].post_call(marking_ann)
      _ = outsiders[i].post_call(Server.account.rename(Edit.of(name, "ann")))
    }
  })
}

test "nobody else can tell why a member has no basket" with scenarios {
  set_time_limit(10m)
  two_worlds.run(play, worlds => {
    garden = planted()
    (id, outsiders) = (first_week(garden), [copy garden.cy, anonymous()])
    marking_ann = marking(garden.sam, "ann", false)
    _ = worlds.secretly_either(
      owner: garden.ann,
      outsiders: outsiders,
      () => garden.ann.post_call(Server.this_week.answer(id, date("2027-03-06"), false)),
      () => garden.sam.post_call(marking_ann),
    )

    confirm_week(garden.sam)
  })
}

test "a newcomer or a visitor gets nothing from a garden that's under way" with scenarios {
  play(() => {
    garden = planted()
    divided = first_week(garden)
    confirm_week(garden.sam)
    open = open_week(garden.sam, "2027-03-13")
    for (stranger, refusal) in [(joined("mal"), 403), (anonymous(), 401)] {
      replies = [
        stranger.post_call(Server.baskets.latest()),
        stranger.post_call(Server.baskets.recent()),
        stranger.post_call(Server.baskets.of_week(divided)),
        stranger.post_call(marking_basket(garden.sam, divided, "ann", true)),
        stranger.post_call(Server.crops.list()),
        stranger.post_call(Server.rankings.add(garden.kale)),
        stranger.post_call(Server.rankings.change_limit(garden.kale, :set(2))),
        stranger.post_call(Server.record.of_season(none)),
        stranger.post_call(Server.this_week.get()),
        stranger.post_call(Server.this_week.answer(open, date("2027-03-13"), true)),
      ]
      expect replies.all(reply => reply.status() == refusal)
    }
  })
}

// The garden's ids are shared, so the first test's `leavers` would find none to try.
test "a steward who is disabled can use none of the ids, links or screens that they had"
    with scenarios, test_tabs {
  play(() => {
    (garden, (di, di_id)) = (planted(), invited("di", :steward))
    divided = first_week(garden)
    confirm_week(di)
    open = open_week(di, "2027-03-13")
    requests = [
      di.new_call(Server.baskets.of_week(divided)),
      di.new_call(Server.rankings.add(garden.kale)),
      di.new_call(Server.this_week.answer(open, date("2027-03-13"), true)),
      di.new_call(Server.people.set_disabled(garden.ann_id, false)),
    ]
    for request in requests { expect request.send().status() == 200 }
    (tab, since) = (di.open_tab("/crops"), checkpoint())
    expect tab.is_visible("Kale")
    anonymous().send(Server.reset.send_link("di@example.com"))
    code = mailed_code("di", since)

    signed_in("admin").send(Server.people.set_disabled(di_id, true))
    left = checkpoint()
    for request in requests { expect request.send().status() == 401 }
    expect anonymous().send(Server.reset.set_password(code, "a-password")) fails _
    expect anonymous().send(Server.account.sign_in("di@example.com", "a-password")) fails _

    _ = plant(garden.sam, "Okra", :basket, :sprout)
    wait(90s)
    expect tab.is_visible("Sign in") and not tab.screen().contains("Okra")
    expect left.outgoing_calls("MAIL di@example.com").is_empty()
  })
}

// List what a lower role may use after `except`, so that a route that's added later is refused too.
const only_for_members = """
  /_calls/* except /_calls/account/* /_calls/reset/* /_calls/session /_calls/sign_out
  """

const only_when_signed_in = """
  /_calls/* except /_calls/account/join /_calls/account/sign_in /_calls/reset/* /_calls/session
  /_calls/sign_out
  """

const only_for_admins = """
  /_calls/people/* except /_calls/people/list /_calls/people/invite /_calls/people/withdraw
  /_calls/people/set_disabled /_calls/people/let_in /_calls/people/turn_away
  """

// This is called for each of two users, on one server. If the test can't make an export work, it
// prints a line to add here, and a release waits for that.
fn set_up_users(name: Str) -> Customer {
  (user, signed_out, admin) = (invited(name).0, joined("old-{name}"), signed_in("admin"))
  expect signed_out.post("/_calls/sign_out", "").status() == 204
  ((steward, _), (leaver, leaver_id)) =
    (invited("steward-{name}", :steward), invited("left-{name}", :steward))
  (kale, figs) =
    (plant(admin, "{name} kale", :bunch, :greens), plant(admin, "{name} figs", :basket, :pear))
  rank(user, [kale, figs])
  user.send(Server.rankings.move(figs, kale))
  set_limit(user, kale, 2)
  admin.send(Server.people.set_disabled(leaver_id, true))
  Customer {
    people: [user],
    staff: [copy admin, copy steward],  // They may see every user's data.
    staff_only: [
      "/_calls/people/*",
      "/_calls/weeks/*",
      "/_calls/dividing/*",
      "/_calls/basket_marks/*",
      "/_calls/this_week/answer_for",
      "/_calls/this_week/roll_call",
      "/_calls/crops/*",
    ],
    refused: [
      (signed_out, "/_calls/account/me"),
      (joined("new-{name}"), only_for_members),
      (steward, only_for_admins),
      (leaver, only_when_signed_in),
    ],
  }
}
