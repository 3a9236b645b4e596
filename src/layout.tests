// One person's long text mustn't spoil a screen for everyone. These run in Chromium.
import calls { Edit }
import test_tabs { css }
import server/scenarios
import ./account
import ./garden { first_week, planted }
import ./main { play }

with scenarios

test "a long name doesn't cover everyone's turns on a phone" with test_tabs {
  play(() => {
    garden = planted()
    _ = first_week(garden)
    name = "Maria Fernandez-Whitaker and the Whitaker family"
    _ = garden.bo.send(Server.account.rename(Edit.of("bo", name)))
    tab = garden.sam.open_tab("/harvest/preview")
    tab.resize(390, 800)
    tab.click("Turn by turn")
    expect tab.bounding_boxes(css(".turn-number"))[0].x < 250.0
  })
}
