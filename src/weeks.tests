import test_tabs { css }
import server/scenarios { becomes_true, wait }
import ./crops { CropDetails }
import ./garden { Garden, confirm_week, first_week, open_week, pick, planted, previewed, say }
import ./account { signed_in }
import ./main { play }

with scenarios

test "a steward opens a week, enters the harvest, and cancels it" with test_tabs {
  play(() => {
    tab = planted().sam.open_tab("/harvest")
    tab.type("Pickup day", "2027-03-06")
    tab.click("Open the week")
    expect tab.is_visible("For pickup on Saturday, March 6, 2027")

    tab.type("Tomatoes, in baskets", "-2")
    tab.press("tab")
    expect tab.is_visible("Enter a number from 0 to 999.")
    tab.type("Tomatoes, in baskets", "12")
    tab.type("Kale, in bunches", "0")
    tab.press("tab")
    tab.reload()
    expect tab.value("Tomatoes, in baskets") == "12" and tab.value("Kale, in bunches") == ""

    tab.click("Cancel the week")
    tab.click("Cancel it")
    expect tab.is_visible("Open the next week")
  })
}

// A scene starts on March 1.
test "a pickup day can't be past, or far off" with test_tabs {
  play(() => {
    tab = planted().sam.open_tab("/harvest")
    tab.type("Pickup day", "2027-02-27")
    tab.click("Open the week")
    expect tab.is_visible("That day has already passed.")
    tab.type("Pickup day", "2027-02-28")
    tab.click("Open the week")

    tab.click("Edit details")
    tab.type("Pickup day", "2027-03-30")
    tab.click("Save details")
    expect tab.is_visible("Choose a day within the next four weeks.")
    tab.type("Pickup day", "2027-03-29")
    tab.click("Save details")
    expect tab.is_visible("For pickup on Monday, March 29, 2027")
  })
}

test "one week is open at a time, and stays open after its day" with test_tabs {
  play(() => {
    sam = planted().sam
    id = open_week(sam, "2027-03-02")
    expect open_week(sam, "2027-03-13") fails e and e.message.contains("open already")
    tab = sam.open_tab("/")
    expect not tab.screen().contains("has passed")
    tab.close()
    wait(96h)
    expect sam.open_tab("/").has_text(css(".alert"), "This pickup day has passed")
    details = (sam.send(Server.weeks.plan()) else never).details
    late = WeekDetails { ..details, note: "Sorry for the wait." }
    expect sam.send(Server.weeks.update(id, Edit.of(details, late))) == late
  })
}

test "editing a week's note or season keeps its harvest and its answers" {
  play(() => {
    garden = planted()
    (id, shown) = (first_week(garden), previewed(garden.sam).outcome)
    was = (garden.sam.send(Server.weeks.plan()) else never).details
    now = WeekDetails { ..was, note: "Bring a bag.", starts_season: true }
    _ = garden.sam.send(Server.weeks.update(id, Edit.of(was, now)))
    expect previewed(garden.sam).outcome == shown
  })
}

test "a steward is told how many answers a new day will stop counting" with test_tabs {
  play(() => {
    garden = planted()
    id = first_week(garden)
    say(garden.ann, id, false)
    tab = garden.sam.open_tab("/harvest")
    tab.click("Edit details")
    tab.type("Note for members", "Bring a bag.")
    expect not tab.screen().contains("stop counting")
    tab.type("Pickup day", "2027-03-09")
    expect tab.has_text(css("dialog .alert"), "3 answers will stop counting.")
    tab.click("Save details")
    lines = (garden.sam.send(Server.weeks.plan()) else never).harvest
    expect lines.map(line => line.picked) == [2, 4, 3, 2]
    tab.click("Preview the division")
    expect tab.is_visible("Nobody has said that they're coming yet.")

    tab.click("Back to the harvest")
    tab.click("Edit details")
    tab.type("Pickup day", "2027-03-06")
    expect tab.has_text(css("dialog .alert"), "0 answers will stop counting.")
    say(garden.bo, id, true)
    expect becomes_true(
      15s,
      () => tab.has_text(css("dialog .alert"), "1 answer will stop counting."),
    )
  })
}

test "two stewards who count different crops keep both counts" with test_tabs {
  play(() => {
    sam = planted().sam
    _ = open_week(sam, "2027-03-06")
    (first, second) = (sam.open_tab("/harvest"), signed_in("admin").open_tab("/harvest"))
    first.type("Kale, in bunches", "4")
    second.type("Basil, in bunches", "7")
    first.press("tab")
    second.press("tab")
    lines = (sam.send(Server.weeks.plan()) else never).harvest
    expect lines.map(line => line.picked) == [7, 4, 0, 0]
  })
}

test "a crop that's been picked keeps its unit, and can't be removed" {
  play(() => {
    Garden { sam, basil, .. } = planted()
    _ = open_week(sam, "2027-03-06")
    pick(sam, [(basil, 3)])
    seen = Seen.of(sam.send(Server.crops.list())[0])
    expect sam.send(Server.crops.remove(seen)) fails e and e.message.contains("this week's harvest")
    was = CropDetails { name: "Basil", unit: :bunch, picture: :herbs }
    change = Edit.of(was, CropDetails { ..was, unit: :basket })
    expect sam.send(Server.crops.update(basil, change)) fails e
      and e.message.contains("this week's harvest")
  })
}

test "the next pickup is suggested for a week after the last" with test_tabs {
  play(() => {
    garden = planted()
    _ = first_week(garden)
    confirm_week(garden.sam)
    tab = garden.sam.open_tab("/")
    tab.click("Open the next week")
    tab.click("Open the week")
    expect tab.is_visible("For pickup on Saturday, March 13, 2027")
    expect tab.is_visible("0 of 5 coming. No answer counts as away.")
  })
}

test "adding a crop in the middle of counting keeps what was typed" with test_tabs {
  play(() => {
    sam = planted().sam
    _ = open_week(sam, "2027-03-06")
    tab = sam.open_tab("/harvest")
    tab.type("Kale, in bunches", "4")
    tab.click("Add a crop")
    tab.type("Name", "Dill")
    tab.click("Save crop")
    tab.type("Dill, in bunches", "2")
    tab.press("tab")
    lines = (sam.send(Server.weeks.plan()) else never).harvest
    expect lines.map(line => line.picked) == [0, 2, 4, 0, 0]
  })
}

test "a count doesn't overwrite one that the steward hasn't seen" with test_tabs {
  play(() => {
    Garden { sam, kale, .. } = planted()
    _ = open_week(sam, "2027-03-06")
    tab = sam.open_tab("/harvest")
    tab.set_network(:late_request(5s))
    tab.type("Kale, in bunches", "4")
    tab.press("tab")
    pick(signed_in("admin"), [(kale, 9)])
    wait(8s)
    expect tab.has_text(css("body"), "That crop's count has just been changed.")
    tab.set_network(:ok)
    wait(15s)
    expect tab.value("Kale, in bunches") == "9"
  })
}

test "a count that's typed just before the preview is in it" with test_tabs {
  play(() => {
    garden = planted()
    _ = first_week(garden)
    tab = garden.sam.open_tab("/harvest")
    tab.type("Pumpkins, in baskets", "8")
    tab.click("Preview the division")
    expect tab.has_text(css(".alert"), "Pumpkins (8 baskets)")
  })
}
