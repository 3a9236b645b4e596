// Whether each screen can be read, whatever people have typed and with or without a mouse.
import calls { Edit }
import test_tabs { BrowserTab, css, wait }
import time
import server/scenarios
import ./account
import ./account { joined }
import ./garden { come, confirm_week, first_week, open_week, pick, plant, planted, rank, set_limit }
import ./main { play }
import ./weeks { WeekDetails }

with scenarios

test "a long name doesn't cover everyone's turns on a phone" with test_tabs {
  play(() => {
    garden = planted()
    _ = first_week(garden)
    name = "Maria Fernandez-Whitaker and the Whitaker family"
    _ = garden.bo.send(Server.account.rename(Edit.of("bo", name)))
    tab = garden.sam.open_tab("/harvest/preview")
    tab.resize(390, 800)
    tab.click("Turn by turn")
    expect tab.bounding_boxes(css(".turn-number"))[0].x < 250.0
  })
}

fn screens(week_id: Str) -> List<Text> {
  [
    "/", "/ranking", "/season", "/season/weeks/{week_id}", "/harvest", "/harvest/preview",
    "/crops", "/people", "/account",
  ]
}

test "a member gets the refusal page on every screen but their own" with test_tabs {
  play(() => {
    garden = planted()
    week_id = first_week(garden)
    confirm_week(garden.sam)
    tab = garden.ann.open_tab("/people")
    refusal = tab.texts(css(".gate .card"))
    expect tab.is_visible("Back to the garden")
    opened = screens(week_id).filter(address => {
      tab.visit(address)
      tab.texts(css(".gate .card")) != refusal
    })

    expect opened == ["/", "/ranking", "/season", "/season/weeks/{week_id}", "/account"]
  })
}

// Returns a steward's tab and a confirmed week's id, in a garden where each text is at its limit.
fn wordy_garden() -> (BrowserTab, Text) {
  (garden, newcomer) = (planted(), joined("di"))
  for (person, name) in [(garden.sam, "sam"), (garden.bo, "bo"), (newcomer, "di")] {
    _ = person.send(Server.account.rename(Edit.of(name, "W".repeat(100))))
  }

  crop_id = plant(garden.sam, "W".repeat(30), :bunch, :sprout)
  rank(garden.sam, [crop_id])
  set_limit(garden.sam, crop_id, 99, takes_extras: true)
  var week_ids = List<Text>()
  for i in 0..2 {
    details = WeekDetails { day: time.date(Clock.now() + 168h * i), note: "W".repeat(300) }
    week_ids.push(garden.sam.send(Server.weeks.open(details)))
    come([garden.sam], week_ids[i])
    pick(garden.sam, [(crop_id, 999)])
    if i == 0 { confirm_week(garden.sam) }
  }

  (garden.sam.open_tab("/"), week_ids[0])
}

test "no text spills off a screen, or takes most of a table's width" with test_tabs {
  set_time_limit(2m)
  play(() => {
    ((tab, week_id), width) = (wordy_garden(), each(390, 1200))
    tab.resize(width, 800)
    var spoiled = List<Text>()
    for address in screens(week_id) {
      tab.visit(address)
      if tab.overflows_horizontally(css("html")) { spoiled.push("{address} spills") }
      if tab.is_visible("Turn by turn") { tab.click("Turn by turn") }
      if not tab.is_visible(css("thead th:first-child")) { continue }  // It has no table, or cards.
      names = tab.bounding_boxes(css("thead th:first-child"))
      if names.any(column => column.width > F64(width) / 2.0) {
        spoiled.push("{address} is covered")
      }
    }

    expect spoiled == []
  })
}

// A mark's tooltip only repeats the legend and the list of weeks.
test "the keyboard can reach every tooltip but a mark's" with test_tabs {
  play(() => {
    garden = planted()
    week_id = first_week(garden)
    confirm_week(garden.sam)
    come([garden.ann, garden.cy], open_week(garden.sam, "2027-03-13"))
    pick(garden.sam, [(garden.kale, 1)])
    tab = garden.sam.open_tab("/")
    for address in screens(week_id) {
      tab.visit(address)
      if tab.is_visible("Turn by turn") { tab.click("Turn by turn") }
      expect tab.count(css("[data-tip]:not(a, button, input, [tabindex], .mark)")) == 0
    }
  })
}

// Each kind of message that floats over a screen.
type Message = toast | refusal | outage

// Returns the message's element.
fn bring_up(tab: BrowserTab, message: Message) -> Text {
  match message {
    :toast => {
      tab.visit("/account")
      tab.type("The name that others see", "Samuel")
      tab.click("Change name")
    }
    :refusal => {
      tab.type("Kale, in bunches", "lots")
      tab.press("enter")
    }
    :outage => {
      tab.set_network(:offline)
      tab.click("Ranking")
      wait(1m)
    }
  }

  css(if message is :toast { ".toast" } else { "#notices" })
}

test "no message covers the menu, at any width" with test_tabs {
  set_time_limit(2m)
  play(() => {
    garden = planted()
    _ = first_week(garden)
    tab = garden.sam.open_tab("/harvest")
    message = bring_up(tab, each(Message.all))

    // The menu moves to the foot of a window that's 768 wide or less.
    covered_at = [320, 390, 768, 769, 1280].filter(width => {
      tab.resize(width, 800)
      menu = tab.bounding_box(css("header nav"))
      tab.bounding_boxes(message).any(it => it.overlaps(menu))
    })

    expect covered_at == []
  })
}

test "on a phone, a basket's button is large, and stays under the finger" with test_tabs {
  play(() => {
    garden = planted()
    id = first_week(garden)
    confirm_week(garden.sam)
    tab = garden.sam.open_tab("/season/weeks/{id}")
    tab.resize(390, 1400)
    buttons = tab.bounding_boxes(css(".baskets button"))
    expect buttons.size == 3 and buttons.all(it => it.height >= 44.0 and it.width >= 300.0)
    for name in ["ann", "cy"] { tab.tap("Mark not collected: {name}") }
    expect tab.count(css(".baskets .uncollected")) == 2
    expect tab.bounding_boxes(css(".baskets button")) == buttons
  })
}
