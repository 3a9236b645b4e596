import calls { Seen }
import test_tabs { css }
import server/scenarios { TestClient, wait }
import ./garden { Garden, open_week, pick, planted, rank }
import ./main { play }

with scenarios

fn ranked_names(member: TestClient) -> Text {
  member.send(Server.rankings.mine()).ranked.map(crop => crop.name).join(" ")
}

test "a member adds crops to their list, orders them, and takes one off" with test_tabs {
  play(() => {
    garden = planted()
    tab = garden.ann.open_tab("/ranking")
    expect tab.is_visible("You haven't ranked anything, so your basket would be empty.")
    for name in ["Kale", "Basil", "Tomatoes"] { tab.click("Add {name}") }
    tab.click("Move Tomatoes up")
    expect tab.texts(css(".ranked strong")) == ["Kale", "Tomatoes", "Basil"]
    expect tab.is_disabled("Move Kale up")

    tab.click("Take Kale off my list")
    tab.reload()
    expect tab.texts(css(".ranked :is(.rank, strong)")) == ["1", "Tomatoes", "2", "Basil"]
    expect tab.texts(css(".unranked strong")) == ["Kale", "Pumpkins"]
    expect ranked_names(garden.bo) == ""
  })
}

test "a move shows at once, and goes back if it can't be saved" with test_tabs {
  play(() => {
    garden = planted()
    rank(garden.ann, [garden.kale, garden.basil])
    tab = garden.ann.open_tab("/ranking")
    tab.set_network(:offline)
    tab.click("Move Basil up")
    expect tab.texts(css(".ranked strong")) == ["Basil", "Kale"]
    wait(1m)
    expect tab.texts(css(".ranked strong")) == ["Kale", "Basil"]
  })
}

test "a screen that's out of date can't repeat a crop, or bring one back" {
  play(() => {
    Garden { ann, basil, kale, tomatoes, .. } = planted()
    rank(ann, [kale, basil, kale])
    expect ranked_names(ann) == "Kale Basil"
    expect ann.send(Server.rankings.move(tomatoes, kale)) fails e
      and e.message.contains("has changed")
    expect ann.send(Server.rankings.move(kale, tomatoes)) fails e
      and e.message.contains("has changed")
    ann.send(Server.rankings.move(kale, none))
    expect ranked_names(ann) == "Basil Kale"
  })
}

test "a removed crop drops out of every ranking" {
  play(() => {
    Garden { sam, ann, basil, kale, .. } = planted()
    rank(ann, [basil, kale])
    sam.send(Server.crops.remove(Seen.of(sam.send(Server.crops.list())[0])))
    expect ranked_names(ann) == "Kale"
    expect ann.send(Server.rankings.add(basil)) fails e
      and e.message == "That crop has been removed."
  })
}

test "the list says how much of each crop has been picked this week" with test_tabs {
  play(() => {
    Garden { sam, ann, basil, kale, tomatoes, .. } = planted()
    rank(ann, [basil, kale])
    _ = open_week(sam, "2027-03-06")
    pick(sam, [(kale, 4), (tomatoes, 1)])
    expect ann.open_tab("/ranking").texts(css(".crop-label > *")).join(", ")
      == "Basil, Kale, 4 bunches picked, Pumpkins, Tomatoes, 1 basket picked"
  })
}

test "a crop can be dragged to a new place" with test_tabs {
  play(() => {
    Garden { ann, basil, kale, tomatoes, .. } = planted()
    rank(ann, [basil, kale, tomatoes])
    ann.open_tab("/ranking").drag(
      css("strong", text: "Basil"),
      css("p", text: "Changes are saved as you go, and never affect a week that's been confirmed."),
    )
    wait(1s)
    expect ranked_names(ann) == "Kale Tomatoes Basil"
  })
}
