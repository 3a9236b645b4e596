// Presses every link that anyone is shown, and checks that it opens the screen that it names.
import test_tabs { BrowserTab, becomes_true, css, open_tab }
import server/scenarios
import ./account
import ./account { joined, signed_in }
import ./garden { come, confirm_week, date, first_week, open_week, pick, plant, planted }
import ./main { play }
import ./people { invited }
import ./roles { Role }
import ./weeks { WeekDetails }

with scenarios, test_tabs

// `entry` is what the menu marks there, if anything.
table Screen      | title: Str                 | entry: Str {
  first           | "This week"                | "Week"
  ranking         | "My ranking"               | "Ranking"
  season          | "Season record"            | "Season"
  past_week       | "Baskets for Feb 28, 2027" | "Season"
  latest_week     | "Baskets for Mar 6, 2027"  | "Season"
  harvest         | "Harvest"                  | "Harvest"
  preview         | "Preview the division"     | "Harvest"
  crops           | "Crops"                    | "Crops"
  people          | "People"                   | "People"
  account         | "Your account"             | ""
  forgot_password | "Forgot your password?"    | ""
}

// A link that isn't listed here fails the test.
fn named_by(link: Str, is_in_preview: Bool) -> Screen {
  match link {
    "Week" | "Harvest Picks" | "Back to the garden" => :first
    "Back" => if is_in_preview { :harvest } else { :first }
    "Ranking" | "Rank the crops" | "Change my ranking" => :ranking
    "Season" => :season
    "February 28, 2027" => :past_week
    "March 6, 2027" | "See everyone's" => :latest_week
    "Harvest" | "Open the next week" | "Back to the harvest" => :harvest
    "Preview the division" => :preview
    "Crops" | "Choose some" => :crops
    "People" | "People 1 waiting" => :people
    "Your account" => :account
    "Forgot your password?" | "Get a new link" => :forgot_password
    else => panic("which screen does \"{link}\" name?")
  }
}

// A visitor has no role. They and a newcomer are stopped on their way into the garden.
fn is_showing(tab: BrowserTab, screen: Screen, role: Role?) -> Bool {
  if role is none and screen is not :forgot_password { return tab.texts(css("h1")) == ["Welcome"] }
  if role is some(:newcomer) and screen is not :forgot_password | :account {
    return tab.texts(css("h1")) == ["You're at the gate"]
  }

  marked = tab.texts(css("header nav [aria-current]")).map(it => it.cut(' ').0)
  tab.title() == screen.title and marked.join(", ") == screen.entry
}

// Screens that someone may come to without following a link.
const entrances: List<Text> = [
  "/", "/account", "/harvest/preview", "/season?number=1", "/reset#code", "/nowhere",
]

fn press_every_link(tab: BrowserTab, role: Role?) {
  var addresses = copy entrances, visited = 0
  while visited < addresses.size {
    address = copy addresses[visited]
    visited += 1
    tab.visit(address)

    // This finds them by their tag, since one with no address doesn't have a link's role.
    for text in tab.texts(css("a")) {
      link = css("a", text: text)
      expect tab.address() == address
      screen = named_by(tab.name_of(link), address == "/harvest/preview")
      tab.click(link)
      expect is_showing(tab, screen, role)
      reached = tab.address()
      if reached != address { tab.back() }
      if not addresses.has(reached) { addresses.push(reached) }
    }
  }
}

// Some links show only at one of these.
type Stage = nothing_yet | no_crops | ready_to_confirm | second_season

fn set_up(stage: Stage) {
  admin = signed_in("admin")
  match stage {
    :nothing_yet => {}
    :no_crops => _ = open_week(admin, "2027-03-06")
    :ready_to_confirm => _ = first_week(planted())
    :second_season => {
      kale = plant(admin, "Kale", :bunch, :greens)
      for (day, starts_season) in [("2027-02-28", false), ("2027-03-06", true)] {
        come([admin], admin.send(Server.weeks.open(WeekDetails { day: date(day), starts_season })))
        pick(admin, [(kale, 1)])
        confirm_week(admin)
      }

      _ = joined("ed")
    }
  }
}

test "every link opens the screen that it names, for everyone, at every stage" {
  set_time_limit(5m)
  play(() => {
    set_up(each(Stage.all))
    role: Role? = each(none, some(:newcomer), some(:member), some(:steward), some(:admin))
    tab = match role {
      none => open_tab("/")
      some(:newcomer) => joined("di").open_tab("/")
      some(given) => invited("di", given).0.open_tab("/")
    }

    press_every_link(tab, role)
  })
}

test "with two baskets waiting, each links to its own week" {
  play(() => {
    garden = planted()
    _ = first_week(garden)
    confirm_week(garden.sam)
    come([garden.ann], open_week(garden.sam, "2027-03-13"))
    pick(garden.sam, [(garden.kale, 1)])
    confirm_week(garden.sam)
    (position, day) = each((1, 6), (2, 13))
    (tab, banner) = (garden.ann.open_tab("/"), ".my-basket:nth-of-type({position})")
    expect tab.texts(css("{banner} h2")) == ["Your basket for Mar {day}"]
    tab.click(css("{banner} a"))
    expect tab.title() == "Baskets for Mar {day}, 2027"
  })
}

test "someone whose session has ended can follow the link to a new password" {
  play(() => {
    tab = invited("di").0.open_tab("/ranking")
    signed_in("di").send(Server.account.change_password("a-password", "another-password"))
    expect becomes_true(2m, () => tab.is_visible("Your session has ended."))
    tab.click("Forgot your password?")
    expect is_showing(tab, :forgot_password, none) and not tab.is_visible("Your session has ended.")
  })
}
