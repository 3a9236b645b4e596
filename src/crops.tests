import test_tabs { css }
import server/scenarios
import ./account { signed_in }
import ./main { play }
import ./people { invited }

test "crops are listed by name, and no two share one" with scenarios, test_tabs {
  play(() => {
    tab = signed_in("admin").open_tab("/")
    for name in ["Tomatoes", "basil", " TOMATOES "] {
      tab.type("Name", name)
      tab.click("Add crop")
    }

    expect tab.is_visible("The garden already has a crop with that name.")
    expect tab.texts(css(".crops strong")) == ["basil", "Tomatoes"]
  })
}

test "a member can't add a crop" with scenarios {
  play(() => {
    weeds = CropDetails { name: "Weeds", unit: :bunch, picture: :sprout }
    expect invited("ann").0.send(Server.crops.add(weeds)) fails e and e.kind is :forbidden
  })
}
