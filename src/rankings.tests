import calls { Edit, Seen }
import tasks
import test_tabs { css }
import server/scenarios { TestClient, kill, start, wait }
import ./crops { CropDetails }
import ./garden { Garden, limits_of, open_week, pick, planted, rank, set_limit }
import ./main { play }

with scenarios

fn ranked_names(member: TestClient) -> Text {
  member.send(Server.rankings.mine()).ranked.map(crop => crop.name).join(" ")
}

test "a member adds crops to their list, orders them, and takes one off" with test_tabs {
  play(() => {
    garden = planted()
    tab = garden.ann.open_tab("/ranking")
    expect tab.is_visible("You haven't ranked anything, so your basket would be empty.")
    for name in ["Kale", "Basil", "Tomatoes"] { tab.click("Add {name}") }
    tab.click("Move Tomatoes up")
    expect tab.texts(css(".ranked strong")) == ["Kale", "Tomatoes", "Basil"]
    expect tab.is_disabled("Move Kale up")

    tab.click("Take Kale off my list")
    tab.reload()
    expect tab.texts(css(".ranked :is(.rank, strong)")) == ["1", "Tomatoes", "2", "Basil"]
    expect tab.texts(css(".unranked strong")) == ["Kale", "Pumpkins"]
    expect ranked_names(garden.bo) == ""
  })
}

test "a move shows at once, and goes back if it can't be saved" with test_tabs {
  play(() => {
    garden = planted()
    rank(garden.ann, [garden.kale, garden.basil])
    tab = garden.ann.open_tab("/ranking")
    tab.set_network(:offline)
    tab.click("Move Basil up")
    expect tab.texts(css(".ranked strong")) == ["Basil", "Kale"]
    wait(1m)
    expect tab.texts(css(".ranked strong")) == ["Kale", "Basil"]
  })
}

test "a screen that's out of date can't repeat a crop, or bring one back" {
  play(() => {
    Garden { ann, basil, kale, tomatoes, .. } = planted()
    rank(ann, [kale, basil, kale])
    expect ranked_names(ann) == "Kale Basil"
    expect ann.send(Server.rankings.move(tomatoes, kale)) fails e
      and e.message.contains("has changed")
    expect ann.send(Server.rankings.move(kale, tomatoes)) fails e
      and e.message.contains("has changed")
    ann.send(Server.rankings.move(kale, none))
    expect ranked_names(ann) == "Basil Kale"
  })
}

test "a removed crop drops out of every ranking" {
  play(() => {
    Garden { sam, ann, basil, kale, .. } = planted()
    rank(ann, [basil, kale])
    sam.send(Server.crops.remove(Seen.of(sam.send(Server.crops.list())[0])))
    expect ranked_names(ann) == "Kale"
    expect ann.send(Server.rankings.add(basil)) fails e
      and e.message == "That crop has been removed."
  })
}

test "the list says how much of each crop has been picked this week" with test_tabs {
  play(() => {
    Garden { sam, ann, basil, kale, tomatoes, .. } = planted()
    rank(ann, [basil, kale])
    _ = open_week(sam, "2027-03-06")
    pick(sam, [(kale, 4), (tomatoes, 1)])
    expect ann.open_tab("/ranking").texts(css(".crop-label > *")).join(", ")
      == "Basil, Kale, 4 bunches picked, Pumpkins, Tomatoes, 1 basket picked"
  })
}

test "a crop can be dragged to a new place" with test_tabs {
  play(() => {
    Garden { ann, basil, kale, tomatoes, .. } = planted()
    rank(ann, [basil, kale, tomatoes])
    ann.open_tab("/ranking").drag(
      css("strong", text: "Basil"),
      css("p", text: "Changes are saved as you go, and never affect a week that's been confirmed."),
    )
    wait(1s)
    expect ranked_names(ann) == "Kale Tomatoes Basil"
  })
}

test "a limit and its tick last until the crop is taken off the list" {
  play(() => {
    Garden { sam, ann, bo, basil, kale, tomatoes, .. } = planted()
    for member in [copy ann, copy bo] { rank(member, [basil, kale]) }
    set_limit(ann, basil, 99)
    set_limit(ann, kale, 1, takes_extras: true)
    rank(ann, [tomatoes, kale])
    ann.send(Server.rankings.move(kale, basil))
    was = CropDetails { name: "Kale", picture: :greens }
    _ = sam.send(Server.crops.update(kale, Edit.of(was, CropDetails {
      name: "Chard",
      unit: :basket,
    })))

    kill()
    start([])
    expect limits_of(ann) == "1 Chard with extras, 99 Basil" and limits_of(bo) == ""

    ann.send(Server.rankings.remove(kale))
    rank(ann, [kale])
    expect limits_of(ann) == "99 Basil"
  })
}

test "a new number keeps the tick, and clearing the limit clears it" {
  play(() => {
    Garden { ann, kale, .. } = planted()
    rank(ann, [kale])
    set_limit(ann, kale, 1, takes_extras: true)
    ann.send(Server.rankings.change_limit(kale, :set(3)))
    expect limits_of(ann) == "3 Kale with extras"
    ann.send(Server.rankings.change_limit(kale, :clear))
    expect ann.send(Server.rankings.change_limit(kale, :take_extras(true))) fails e
      and e.message == "Set a limit for Kale before you ask for extras."
    ann.send(Server.rankings.change_limit(kale, :set(2)))
    expect limits_of(ann) == "2 Kale"
  })
}

test "a limit is refused for a crop that isn't on the list, or isn't in the garden" {
  play(() => {
    Garden { sam, ann, basil, kale, .. } = planted()
    rank(ann, [basil])
    sam.send(Server.crops.remove(Seen.of(sam.send(Server.crops.list())[0])))
    expect set_limit(ann, kale, 2) fails e and e.message.contains("Kale isn't on your list.")
    expect set_limit(ann, basil, 2) fails e and e.message == "That crop has been removed."
    expect ann.send(Server.rankings.mine()).limits.is_empty()
  })
}

test "the server refuses a limit that isn't a whole number from 1 to 99" {
  play(() => {
    Garden { ann, kale, .. } = planted()
    rank(ann, [kale])
    set_limit(ann, kale, 4)
    most = each("0", "100", "-1", "1.5")
    reply = ann.post(
      "/_calls/rankings/change_limit",
      "\{\"crop_id\":\"{kale}\",\"change\":\{\"set\":{most}}}",
    )
    expect reply.status() == 400 and reply.body.contains("a whole number")
    expect limits_of(ann) == "4 Kale"
  })
}

test "changes that several devices make at once all stay" {
  play(() => {
    Garden { ann, basil, kale, pumpkins, tomatoes, .. } = planted()
    rank(ann, [basil, kale, tomatoes])
    set_limit(ann, kale, 1)
    changes = [
      Server.rankings.change_limit(basil, :set(5)),
      Server.rankings.change_limit(kale, :take_extras(true)),
      Server.rankings.change_limit(kale, :set(2)),
      Server.rankings.move(kale, basil),
      Server.rankings.add(pumpkins),
      Server.rankings.remove(tomatoes),
    ]
    _ = tasks.map_index(changes.size, i => ann.post_call(changes[i]).status())
    expect ranked_names(ann) == "Kale Basil Pumpkins"
    expect limits_of(ann) == "2 Kale with extras, 5 Basil"
  })
}

test "of two devices' limits for one crop, the one that reaches the server last is kept"
    with test_tabs {
  play(() => {
    Garden { ann, kale, .. } = planted()
    rank(ann, [kale])
    (phone, laptop) = (ann.open_tab("/ranking", browser: "phone"), ann.open_tab("/ranking"))
    phone.set_network(:late_request(5s))
    for (tab, most) in [(phone, "2"), (laptop, "7")] {
      tab.type("Limit for Kale, in bunches", most)
      tab.press("enter")
    }

    expect limits_of(ann) == "7 Kale"
    wait(10s)
    expect limits_of(ann) == "2 Kale"
    expect [phone, laptop].map(tab => tab.value("Limit for Kale, in bunches")) == ["2", "2"]
  })
}
