import test_tabs { css }
import server/scenarios
import ./account { signed_in }
import ./garden { planted }
import ./main { play }
import ./people { invited }

with scenarios

test "crops are listed by name, and no two share one" with test_tabs {
  play(() => {
    tab = signed_in("admin").open_tab("/crops")
    expect tab.is_visible("Nothing grows here yet. Add the garden's first crop.")
    tab.click("Add Tomatoes")
    for name in ["basil", " TOMATOES "] {
      tab.click("Add a crop")
      tab.type("Name", name)
      tab.click("Save crop")
    }

    expect tab.is_visible("The garden already has a crop with that name.")
    expect tab.texts(css(".crops strong")) == ["basil", "Tomatoes"]
    expect tab.texts(css(".crops small")) == ["In bunches", "In baskets"]
  })
}

test "a steward edits a crop, and removes it" with test_tabs {
  play(() => {
    tab = signed_in("admin").open_tab("/crops")
    tab.click("Add Kale")
    tab.click("Edit Kale")
    tab.type("Name", "Pears")
    tab.type("Counted in", "baskets")
    tab.click("pear")
    tab.click("Save crop")
    expect tab.texts(css(".crops :is(.crop-picture, strong, small)"))
      == ["🍐", "Pears", "In baskets"]
    tab.click("Remove Pears")
    tab.click("Remove")
    expect tab.count(css(".crops li")) == 0
  })
}

test "a member can't add a crop" {
  play(() => {
    weeds = CropDetails { name: "Weeds" }
    expect invited("ann").0.send(Server.crops.add(weeds)) fails e and e.kind is :forbidden
  })
}

test "a doubled space doesn't make a new name" {
  play(() => {
    admin = signed_in("admin")
    _ = admin.send(Server.crops.add(CropDetails { name: "Swiss chard" }))
    expect admin.send(Server.crops.add(CropDetails { name: "Swiss  chard" })) fails e
      and e.message.contains("already has")
  })
}

table Gap    | text: Str {
  nothing    | ""
  space      | " "
  two_spaces | "  "
  tab        | "\t"
  no_break   | "\u{a0}"
  zero_width | "\u{200b}"
}

data Spelling { before: Gap, between: Gap, after: Gap, is_shouted: Bool }

fn spelled(it: Spelling) -> CropDetails {
  name: Text = "{it.before.text}Swiss{it.between.text}chard{it.after.text}"
  CropDetails { name: if it.is_shouted { name.upper_ascii() } else { name } }
}

test "no spacing or case gets a name listed twice" (first: Spelling, second: Spelling) {
  play(() => {
    (admin, other) = (signed_in("admin"), CropDetails { name: "Swiss mint" })
    _ = admin.send(Server.crops.add(spelled(first)))
    other_id = admin.send(Server.crops.add(other))
    renaming = Server.crops.update(other_id, Edit.of(other, spelled(second)))
    expect admin.send(renaming) fails e and e.message.contains("already has")
    expect admin.send(Server.crops.add(spelled(second))) fails e
      and e.message.contains("already has")
  })
}

test "a member is refused the stewards' list of crops, and can still rank them all" with test_tabs {
  play(() => {
    tab = planted().ann.open_tab("/crops")
    expect not tab.is_visible("Add a crop")
    tab.click("Back to the garden")
    tab.click("Ranking")
    for name in ["Tomatoes", "Pumpkins", "Kale", "Basil"] { tab.click("Add {name}") }
    expect tab.texts(css(".ranked strong")) == ["Tomatoes", "Pumpkins", "Kale", "Basil"]
  })
}
