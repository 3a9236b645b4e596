// Takes one person through generated changes to their account. The rules go by
// `Gardener.takes_part` and can't tell whether that follows the account, but this can.
import server/scenarios { TestClient }
import ./account { joined, signed_in }
import ./garden { confirm_week, mark, open_week, pick, plant }
import ./main { play }
import ./people { id_of }
import ./record { Mark }
import ./roles { Role }
import ./this_week

type Step = invite_again | withdraw | let_in | give(Role) | disable | enable | leave_alone
type Steps = List<Step> where 3 <= it.size <= 8

data Account { id: Text, is_invited: Bool, role: Role, is_disabled: Bool = false }

fn arrive(admin: TestClient, is_invited: Bool) -> Account {
  if is_invited { invite(admin) } else { _ = joined("di") }
  Account { id: id_of(admin, "di"), is_invited, role: if is_invited { :member } else { :newcomer } }
}

fn invite(admin: TestClient) {
  admin.send(Server.people.invite("di", "di@example.com", :member))
}

// Returns the account as it should be afterward, or none if it has gone.
fn act_out(step: Step, admin: TestClient, di: Account) -> Account? {
  match step {
    :invite_again if di.is_invited and not di.is_disabled => {
      invite(admin)
      Account { ..di, role: :member }
    }
    :withdraw if di.is_invited => {
      admin.send(Server.people.withdraw(di.id))
      none
    }
    :let_in if di.is_disabled => {
      expect admin.send(Server.people.let_in(di.id)) fails e and e.message.contains("turned away")
      di
    }
    :let_in => {
      admin.send(Server.people.let_in(di.id))
      Account { ..di, role: if di.role is :newcomer { :member } else { di.role } }
    }
    :give(role) => {
      admin.send(Server.people.set_role(di.id, role))
      Account { ..di, role }
    }
    :disable | :enable => {
      admin.send(Server.people.set_disabled(di.id, step is :disable))
      Account { ..di, is_disabled: step is :disable }
    }
    else => di
  }
}

// Nobody has a ranking, and everyone who can be answered for comes if `is_busy`.
fn pass_a_week(admin: TestClient, crop_id: Text, number: Int, is_busy: Bool) {
  _ = open_week(admin, "2027-03-{number.zero_pad(2)}")
  pick(admin, [(crop_id, 1)])
  for member in (admin.send(Server.this_week.get()) else never).everyone {
    mark(admin, member.name, is_busy or member.is_me)
  }

  confirm_week(admin)
}

test "someone's turns and record follow their account" (is_invited: Bool, steps: Steps)
    with scenarios {
  set_time_limit(2m)
  play(() => {
    admin = signed_in("admin")
    kale = plant(admin, "Kale", :bunch, :greens)
    var di: Account? = arrive(admin, is_invited), has_belonged = is_invited, marks = List<Mark>()
    for i, step in steps {
      if di is some(was) { di = act_out(step, admin, was) }
      belongs = di is some(it) and it.role is not :newcomer and not it.is_disabled
      has_belonged = has_belonged or belongs
      is_busy = i % 2 == 1
      pass_a_week(admin, kale, i + 1, is_busy)
      absence: Mark = if has_belonged { :away } else { :not_joined }
      marks.push(if belongs and is_busy { :ranked_none } else { absence })

      shown = admin.send(Server.record.of_season(none)).members.first_where(it => it.name == "di")
      expect (shown?.next_place is not none) == belongs
      expect if belongs or marks.has(:ranked_none) { shown?.marks == marks } else { shown is none }
    }
  })
}
