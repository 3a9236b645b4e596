// A steward's counts and answers, entered faster than the network can save them.
import test_tabs { BrowserTab, css }
import server/scenarios { TestClient, wait }
import ./account { signed_in }
import ./garden { first_week, pick, planted }
import ./main { play }
import ./this_week { Attendance }
import ./weeks

with scenarios

const kale_box = "Kale, in bunches"

fn count_slowly(tab: BrowserTab, count: Int) {
  tab.set_network(:late_request(3s), optional: true)
  tab.type(kale_box, "{count}")
  tab.press("tab")
}

fn saved_kale(steward: TestClient) -> Int {
  plan = steward.send(Server.weeks.plan()) else panic("no week is open")
  plan.harvest.first_where(line => line.crop.name == "Kale")?.picked else never
}

fn saved_for_ann(steward: TestClient) -> Attendance {
  week = steward.send(Server.this_week.get()) else panic("no week is open")
  week.everyone.first_where(it => it.name == "ann")?.attendance else never
}

fn complaints(tab: BrowserTab) -> List<Text> {
  tab.texts(css("[role=alert]")).filter(it => not it.is_blank())
}

test "a correction that's made before the first entry has saved is the one that stays"
    with test_tabs {
  play(() => {
    garden = planted()
    _ = first_week(garden)
    tab = garden.sam.open_tab("/harvest")
    for count in [21, 12] { count_slowly(tab, count) }
    for button in ["ann is away", "ann is coming"] {
      tab.set_network(:late_request(3s), optional: true)
      tab.click(button)
    }

    wait(20s)
    expect (saved_kale(garden.sam), saved_for_ann(garden.sam)) == (12, :coming)
    expect tab.value(kale_box) == "12" and complaints(tab) == []
  })
}

test "a correction doesn't overwrite a count that another steward saved first" with test_tabs {
  play(() => {
    garden = planted()
    _ = first_week(garden)
    (tab, admin) = (garden.sam.open_tab("/harvest"), signed_in("admin"))
    for count in [21, 12] { count_slowly(tab, count) }
    pick(admin, [(garden.kale, 9)])
    wait(20s)
    expect saved_kale(admin) == 9 and tab.value(kale_box) == "9"
    expect complaints(tab).any(it => it.contains("That crop's count has just been changed."))
  })
}
