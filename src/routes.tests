import calls { Edit, Seen }
import server/access_test { Customer }
import server/request_search
import server/scenarios { TestClient }
import ./account { joined, signed_in }
import ./crops { CropDetails }
import ./garden { come, confirm_week, mark, mark_basket, open_week, pick, plant, rank, set_limit }
import ./main { play }
import ./people { id_of }

// A proof says nothing of a request that panics, but this fails on one. Each seed takes ten
// seconds, so for a longer search, try up to 128.
test "no request panics or breaks a rule" with scenarios {
  set_time_limit(5m)
  seed = u8(each(0..16))
  request_search.run(
    play,
    seed,
    name => if seed % 2 == 0 { set_up(name) } else { set_up_mid_week(name) },
    except: out_of_reach,
  )
}

// The search can't make up a mailed code, or what a steward saw of a week. Scenes test these.
const out_of_reach: [Str] = [
  "POST /_calls/reset/set_password",
  "POST /_calls/dividing/confirm",
  "POST /_calls/this_week/answer_for",
  "POST /_calls/weeks/cancel",
]

// This is called for each of two members. It passes through a whole week, and leaves none open.
fn set_up(name: Str) -> Customer {
  (member, _, admin) = (joined(name), joined("mal-{name}"), signed_in("admin"))
  admin.send(Server.people.let_in(id_of(admin, name)))
  admin.send(Server.people.turn_away(id_of(admin, "mal-{name}")))
  _ = joined("new-{name}")            // for the search to turn away
  for guest in ["di", "ed", "flo"] {  // Two are left for the search to withdraw.
    admin.send(Server.people.invite(guest, "{guest}-{name}@example.com", :member))
  }

  admin.send(Server.people.withdraw(id_of(admin, "di-{name}")))
  kale = plant(admin, "{name} kale", :bunch, :sprout)
  was = CropDetails { name: "{name} kale" }
  rank(member, [kale])
  set_limit(member, kale, 1, takes_extras: true)

  // Each edit is undone, so that the search can replay it.
  now = CropDetails { ..was, unit: :basket }
  _ = admin.send(Server.crops.update(kale, Edit.of(was, now)))
  _ = admin.send(Server.crops.update(kale, Edit.of(now, was)))
  _ = member.send(Server.account.rename(Edit.of(name, "{name} renamed")))
  _ = member.send(Server.account.rename(Edit.of("{name} renamed", name)))

  if admin.send(Server.weeks.plan()) is none { _ = open_week(admin, "2027-03-20") }
  admin.send(Server.weeks.cancel(Seen.of(admin.send(Server.weeks.plan()) else never)))
  is_first = member.send(Server.baskets.latest()) is none
  week_id = open_week(admin, if is_first { "2027-03-06" } else { "2027-03-13" })
  mark(admin, "Admin", true)
  come([member], week_id)
  pick(admin, [(kale, 1)])
  confirm_week(admin)
  mark_basket(admin, week_id, name, true)
  Customer { people: [member], staff: [admin] }
}

// The search seldom gets as far as counting a week that it has opened itself.
fn set_up_mid_week(name: Str) -> Customer {
  (customer, admin) = (set_up(name), signed_in("admin"))
  _ = open_week(admin, "2027-03-20")
  pick(admin, [])
  customer
}
