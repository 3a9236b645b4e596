// Getting around by the menu.
import test_tabs { BrowserTab, css, wait }
import server/scenarios
import ./garden { Garden, confirm_week, limits_of, open_week, pick, planted, rank }
import ./main { play }
import ./this_week

with scenarios, test_tabs

// The week of March 6 is open, and nobody has answered.
fn unanswered_week() -> Garden {
  garden = planted()
  rank(garden.ann, [garden.tomatoes, garden.kale])
  _ = open_week(garden.sam, "2027-03-06")
  pick(garden.sam, [(garden.tomatoes, 2), (garden.kale, 4)])
  garden
}

fn marked(tab: BrowserTab) -> List<Text> { tab.texts(css("nav [aria-current]")) }

fn is_on_first_screen(tab: BrowserTab) -> Bool {
  tab.address() == "/" and tab.title() == "This week" and marked(tab) == ["Week"]
}

test "a member goes from their ranking to the week, answers, and goes back" {
  play(() => {
    garden = unanswered_week()
    tab = garden.ann.open_tab("/ranking")
    tab.click("Week")
    expect is_on_first_screen(tab) and tab.texts(css("h1")) == ["Saturday, March 6, 2027"]
    tab.click("I'm coming")
    week = garden.ann.send(Server.this_week.get()) else never
    expect week.everyone.first_where(it => it.is_me)?.attendance is some(:coming)
    tab.back()
    expect tab.title() == "My ranking" and marked(tab) == ["Ranking"]
  })
}

test "Week works in the bar at the foot of a phone, and pressing it again does no harm" {
  play(() => {
    tab = unanswered_week().ann.open_tab("/")
    tab.resize(390, 800)
    expect tab.bounding_box(css("nav")).y > 700.0
    tab.tap("Season")
    expect marked(tab) == ["Season"]
    for _ in 0..2 {
      tab.tap("Week")
      expect is_on_first_screen(tab)
    }
  })
}

test "a steward gets to the week from each of the other screens" {
  play(() => {
    tab = unanswered_week().sam.open_tab("/")
    tab.visit(
      each("/ranking", "/season", "/harvest", "/harvest/preview", "/crops", "/people", "/account")
    )
    tab.click("Week")
    expect is_on_first_screen(tab)
  })
}

test "a limit that's still being typed is saved by pressing Week" {
  play(() => {
    garden = unanswered_week()
    tab = garden.ann.open_tab("/ranking")
    tab.press_in("Limit for Kale, in bunches", "3")
    expect tab.is_focused("Limit for Kale, in bunches") and limits_of(garden.ann) == ""
    if each(false, true) { tab.set_network(:late_request(5s)) }
    tab.click("Week")
    wait(10s)
    expect is_on_first_screen(tab) and limits_of(garden.ann) == "3 Kale"
    expect tab.texts(css(".picked :is(strong, small)"))
      == ["Tomatoes", "2 baskets", "Kale", "4 bunches", "Your limit is 3."]
  })
}

test "a confirmed week is part of the season, and Week leads back to my basket" {
  play(() => {
    garden = unanswered_week()
    tab = garden.ann.open_tab("/")
    tab.click("I'm coming")
    confirm_week(garden.sam)
    tab.click("See everyone's")
    expect marked(tab) == ["Season"]
    tab.click("Week")
    expect is_on_first_screen(tab)
    expect tab.texts(css(".my-basket :is(strong, small)"))
      == ["Tomatoes", "2 baskets · 1st choice", "Kale", "4 bunches · 2nd choice"]
  })
}

test "the keyboard reaches Week, and follows it" {
  play(() => {
    tab = unanswered_week().ann.open_tab("/season")
    tab.press_in("Harvest Picks", "tab")
    expect tab.is_focused("Week")
    tab.press("enter")
    expect is_on_first_screen(tab)
  })
}

test "Week has an address that can be opened in a new tab" {
  play(() => {
    ann = unanswered_week().ann
    address = ann.open_tab("/ranking").attribute("Week", "href")
    expect address is some(to) and is_on_first_screen(ann.open_tab(to))
  })
}

test "a member on a phone can press Week straight after changing their name" {
  play(() => {
    tab = unanswered_week().ann.open_tab("/account")
    tab.resize(390, 800)
    tab.type("The name that others see", "Annie")
    tab.click("Change name")

    // This is its middle. Unlike `tap`, it fails if something is in the way just now.
    tab.finger_down("Week", 65.0, 25.0)
    tab.finger_up()
    expect is_on_first_screen(tab)
  })
}
