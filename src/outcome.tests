// These read back the division that `first_week` works out by hand.
import test_tabs { css }
import server/scenarios { becomes_true }
import ./garden { first_week, pick, planted, previewed }
import ./main { play }
import ./rankings

with scenarios

test "the preview shows every basket, turn and total" with test_tabs {
  play(() => {
    garden = planted()
    _ = first_week(garden)
    tab = garden.sam.open_tab("/harvest")
    tab.click("Preview the division")
    expect tab.texts(css(".baskets :is(.rank, h3, .portions span, strong, .badge)")) == [
      "1", "ann", "🥬 Kale", "1 bunch", "🍅 Tomatoes", "1 basket", "Got first choice",
      "2", "bo", "🥬 Kale", "1 bunch", "🍅 Tomatoes", "1 basket", "Got first choice",
      "3", "cy", "🌿 Basil", "2 bunches", "🥬 Kale", "2 bunches", "Missed first choice",
    ]
    expect tab.is_visible(
      "Left over, since nobody who came wanted any more of it: Pumpkins (3 baskets)"
    )

    tab.click("Turn by turn")
    expect tab.texts(css(".turns thead th"))
      == ["Member", "Round 1 ↓", "Round 2 ↑", "Round 3 ↓", "Round 4 ↑"]
    expect tab.texts(css(".turns tbody :is(th, td)")).filter(it => not it.is_empty()) == [
      "ann", "1 🍅 Tomatoes", "6 🥬 Kale", "pass", "pass",
      "bo", "2 🍅 Tomatoes", "5 🥬 Kale", "pass", "pass",
      "cy", "3 🥬 Kale", "4 🥬 Kale", "7 🌿 Basil", "8 🌿 Basil",
    ]
    expect tab.has_text(css("main"), "nothing was left that they wanted any more of")

    tab.click("Crop totals")
    expect tab.texts(css(".totals small")) == [
      "2 of 2 bunches shared",
      "4 of 4 bunches shared",
      "0 of 3 baskets shared",
      "2 of 2 baskets shared",
    ]
  })
}

test "a glut's rounds are shown a few at a time" with test_tabs {
  play(() => {
    garden = planted()
    _ = first_week(garden)
    pick(garden.sam, [(garden.basil, 999)])
    tab = garden.sam.open_tab("/harvest/preview")
    expect tab.is_visible("999 bunches")
    tab.click("Turn by turn")
    tab.click("Next page")
    expect tab.texts(css(".turn-number")) == ["6", "7", "8", "9", "10"]
  })
}

test "a steward is stopped once if the preview changes while they decide" with test_tabs {
  play(() => {
    garden = planted()
    _ = first_week(garden)
    tab = garden.sam.open_tab("/harvest/preview")
    tab.click("Confirm the division")
    garden.ann.send(Server.rankings.add(garden.pumpkins))
    expect becomes_true(15s, () => tab.screen().contains("🎃 Pumpkins"))
    tab.click("Confirm")
    expect tab.has_text(css("body"), "has changed since")
    expect previewed(garden.sam).outcome.baskets.size == 3

    tab.click("Confirm the division")
    tab.click("Confirm")
    expect garden.sam.open_tab("/harvest/preview").is_visible("No week is open.")
  })
}
