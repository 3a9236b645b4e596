// How limits and ticks shape a division, and what people are shown of it.
import calls { Seen }
import test_tabs { css }
import server/scenarios { TestClient, kill, start }
import ./garden {
  Garden, baskets_in, come, confirm_week, first_week, limits_of, open_week, pick, planted,
  previewed, set_limit,
}
import ./main { play }
import ./outcome { Outcome }
import ./rankings
import ./dividing
import ./baskets

with scenarios

// The first week, with more kale. Returns its id.
fn week_of_kale(garden: Garden, kale: Int = 9, basil: Int = 2) -> Text {
  id = first_week(garden)
  pick(garden.sam, [
    (garden.tomatoes, 2),
    (garden.kale, kale),
    (garden.basil, basil),
    (garden.pumpkins, 3),
  ])
  id
}

fn limit_kale(garden: Garden) {
  set_limit(garden.ann, garden.kale, 1)
  set_limit(garden.bo, garden.kale, 2)
  set_limit(garden.cy, garden.kale, 2)
}

fn left_over(shown: Outcome) -> Text {
  shown.totals.filter(it => it.left_over > 0).map(it => "{it.left_over} {it.crop.name}").join(", ")
}

// A line for each round, with its picks in the order that they were made.
fn rounds_in(shown: Outcome) -> List<Text> {
  var rounds = Map<Text, List<Text>>()
  picks = shown.baskets.flat_map(basket => basket.turns.map(turn => (turn, basket.name)))
  for (turn, name) in picks.sorted_by(it => it.0.number) {
    crop = shown.totals.first_where(it => it.crop.id == turn.crop_id)?.crop else never
    title = "{if turn.is_extra { "extra " } else { "" }}{turn.round + 1}"
    rounds.get_or_insert(title, []).push("{name} {crop.name}")
  }

  rounds.map((title, made) => "{title}: {made.join(", ")}")
}

fn missed(shown: Outcome) -> List<Text> {
  shown.baskets.filter(it => it.first_choice is :missed).map(it => it.name)
}

test "with no limits, a crop goes around until it's gone" {
  play(() => {
    garden = planted()
    _ = week_of_kale(garden)
    shown = previewed(garden.sam).outcome
    expect baskets_in(shown)
      == ["ann: 2 Kale, 1 Tomatoes", "bo: 3 Kale, 1 Tomatoes", "cy: 2 Basil, 4 Kale"]
    expect left_over(shown) == "3 Pumpkins" and missed(shown) == ["cy"]
  })
}

test "what's beyond everyone's limits is left over, and the limits carry over" with test_tabs {
  play(() => {
    garden = planted()
    id = week_of_kale(garden)
    limit_kale(garden)
    shown = previewed(garden.sam).outcome
    expect baskets_in(shown)
      == ["ann: 1 Kale, 1 Tomatoes", "bo: 2 Kale, 1 Tomatoes", "cy: 2 Basil, 2 Kale"]
    expect left_over(shown) == "4 Kale, 3 Pumpkins" and missed(shown) == ["cy"]
    confirm_week(garden.sam)
    expect own_basket(garden.ann, id).last() == "You reached your limit of 1."

    members = [copy garden.ann, copy garden.bo, copy garden.cy]
    come(members, open_week(garden.sam, "2027-03-13"))
    pick(garden.sam, [(garden.kale, 9)])
    expect members.map(limits_of) == ["1 Kale", "2 Kale", "2 Kale"]
    expect baskets_in(previewed(garden.sam).outcome) == ["cy: 2 Kale", "bo: 2 Kale", "ann: 1 Kale"]
  })
}

fn limit_kale_with_extras(garden: Garden) {
  set_limit(garden.ann, garden.kale, 1, takes_extras: true)
  set_limit(garden.bo, garden.kale, 3)
  set_limit(garden.cy, garden.kale, 2, takes_extras: true)
}

test "extras follow the regular rounds, and each pick is shown in its own round" with test_tabs {
  play(() => {
    garden = planted()
    id = week_of_kale(garden)
    limit_kale_with_extras(garden)
    is_confirmed = each(false, true)
    if is_confirmed { confirm_week(garden.sam) }
    tab = garden.sam.open_tab(if is_confirmed { "/season/weeks/{id}" } else { "/harvest/preview" })
    expect tab.texts(css(".baskets :is(h3, .portions span, strong)")) == [
      "ann", "🥬 Kale", "2 bunches (1 extra)", "🍅 Tomatoes", "1 basket",
      "bo", "🥬 Kale", "3 bunches", "🍅 Tomatoes", "1 basket",
      "cy", "🌿 Basil", "2 bunches", "🥬 Kale", "4 bunches (2 extras)",
    ]

    tab.click("Turn by turn")
    expect tab.texts(css(".turns thead th"))
      == ["Member", "Round 1 ↓", "Round 2 ↑", "Round 3 ↓", "Round 4 ↑", "Extra round 5 ↓"]
    expect tab.texts(css(".turns tbody :is(th, td)")).filter(it => not it.is_empty()) == [
      "ann", "1 🍅 Tomatoes", "6 🥬 Kale", "pass", "pass", "11 🥬 Kale",
      "bo", "2 🍅 Tomatoes", "5 🥬 Kale", "7 🥬 Kale", "10 🥬 Kale", "pass",
      "cy", "3 🥬 Kale", "4 🥬 Kale", "8 🌿 Basil", "9 🌿 Basil", "12 🥬 Kale",
    ]
    tab.click("Next page")
    expect tab.texts(css(".turns :is(th, td)")).filter(it => not it.is_empty())
      == ["Member", "Extra round 6 ↑", "ann", "pass", "bo", "pass", "cy", "13 🥬 Kale"]
  })
}

test "there are no extras while someone with no limit wants the crop" {
  play(() => {
    garden = planted()
    _ = week_of_kale(garden)
    limit_kale_with_extras(garden)
    garden.bo.send(Server.rankings.change_limit(garden.kale, :clear))
    expect baskets_in(previewed(garden.sam).outcome)
      == ["ann: 1 Kale, 1 Tomatoes", "bo: 6 Kale, 1 Tomatoes", "cy: 2 Basil, 2 Kale"]
  })
}

// Everyone limits the crop to 1, and all but Bo take extras.
fn limit_to_one(garden: Garden, crop_id: Str) {
  set_limit(garden.ann, crop_id, 1, takes_extras: true)
  set_limit(garden.bo, crop_id, 1)
  set_limit(garden.cy, crop_id, 1, takes_extras: true)
}

test "the first extra round turns back from the last that handed anything out" {
  play(() => {
    garden = planted()
    basil = each(2, 1)
    _ = week_of_kale(garden, kale: 8, basil: basil)
    limit_to_one(garden, garden.kale)
    shown = previewed(garden.sam).outcome
    if basil == 2 {
      expect rounds_in(shown)[2..4] == ["3: cy Basil", "extra 4: cy Kale, ann Kale"]
      expect baskets_in(shown) == [
        "ann: 3 Kale (2 extra), 1 Tomatoes",
        "bo: 1 Kale, 1 Tomatoes",
        "cy: 2 Basil, 4 Kale (3 extra)",
      ]
    } else {
      expect rounds_in(shown)[2] == "extra 3: ann Kale, cy Kale"
      expect baskets_in(shown) == [
        "ann: 4 Kale (3 extra), 1 Tomatoes",
        "bo: 1 Kale, 1 Tomatoes",
        "cy: 1 Basil, 3 Kale (2 extra)",
      ]
    }
  })
}

test "an extra is the highest ticked crop that's left" {
  play(() => {
    garden = planted()
    _ = first_week(garden)
    pick(garden.sam, [(garden.tomatoes, 6), (garden.kale, 5)])
    for crop_id in [garden.tomatoes, garden.kale] { limit_to_one(garden, crop_id) }
    shown = previewed(garden.sam).outcome
    expect rounds_in(shown)[2..] == [
      "extra 3: ann Tomatoes, cy Tomatoes",
      "extra 4: cy Tomatoes, ann Kale",
      "extra 5: ann Kale",
    ]
    expect baskets_in(shown) == [
      "ann: 3 Kale (2 extra), 2 Tomatoes (1 extra)",
      "bo: 1 Kale, 1 Tomatoes",
      "cy: 1 Kale, 3 Tomatoes (2 extra)",
    ]
    expect missed(shown) == []
  })
}

test "the first screen shows a member their own limits and ticks" with test_tabs {
  play(() => {
    garden = planted()
    _ = week_of_kale(garden)
    limit_kale_with_extras(garden)
    set_limit(garden.cy, garden.basil, 5)
    expect garden.cy.open_tab("/").texts(css(".picked :is(strong, small)")) == [
      "Tomatoes",
      "2 baskets",
      "Kale",
      "9 bunches",
      "Your limit is 2, and you'll take extras.",
      "Basil",
      "2 bunches",
      "Your limit is 5.",
      "Pumpkins",
      "3 baskets",
    ]
    expect not garden.sam.open_tab("/").screen().contains("limit")
  })
}

// What a member reads of their own basket, which has to be the same on both screens.
fn own_basket(member: TestClient, week_id: Str) -> List<Text> {
  (tab, lines) = (member.open_tab("/"), css(".my-basket :is(strong, small)"))
  at_home = tab.texts(lines)
  tab.visit("/season/weeks/{week_id}")
  expect tab.texts(lines) == at_home
  tab.close()
  at_home
}

test "a member's own basket has its extras, and only the limits that they reached" with test_tabs {
  play(() => {
    garden = planted()
    id = week_of_kale(garden)
    limit_kale_with_extras(garden)
    set_limit(garden.cy, garden.basil, 3)
    confirm_week(garden.sam)
    expect own_basket(garden.cy, id) == [
      "Kale", "4 bunches (2 extras) · 2nd choice", "You reached your limit of 2.",
      "Basil", "2 bunches · 3rd choice",
    ]
  })
}

test "a limit that changes the division stops its confirming, and none alters it afterward"
    with test_tabs {
  play(() => {
    garden = planted()
    id = week_of_kale(garden)
    limit_kale(garden)
    seen = Seen.of(previewed(garden.sam).proposal)
    if each("raised", "ticked") == "ticked" {
      set_limit(garden.ann, garden.kale, 1, takes_extras: true)
    } else {
      set_limit(garden.ann, garden.kale, 3)
    }

    expect garden.sam.send(Server.dividing.confirm(seen)) fails e and e.code == "changed_elsewhere"
    set_limit(garden.ann, garden.kale, 3)
    confirm_week(garden.sam)
    as_confirmed = garden.ann.send(Server.baskets.of_week(id))
    expect left_over(as_confirmed.outcome) == "2 Kale, 3 Pumpkins"

    garden.ann.send(Server.rankings.change_limit(garden.kale, :clear))
    kill()
    start([])
    expect garden.ann.send(Server.baskets.of_week(id)) == as_confirmed
    expect own_basket(garden.ann, id) == [
      "Tomatoes", "1 basket · 1st choice",
      "Kale", "3 bunches · 2nd choice", "You reached your limit of 3.",
    ]
  })
}

test "confirming is refused if the baskets are the same, but a unit has become an extra" {
  play(() => {
    garden = planted()
    _ = week_of_kale(garden, kale: 6)
    limit_kale(garden)
    set_limit(garden.ann, garden.kale, 2, takes_extras: true)
    seen = Seen.of(previewed(garden.sam).proposal)
    set_limit(garden.ann, garden.kale, 1, takes_extras: true)
    expect baskets_in(previewed(garden.sam).outcome)[0] == "ann: 2 Kale (1 extra), 1 Tomatoes"
    expect garden.sam.send(Server.dividing.confirm(seen)) fails e and e.code == "changed_elsewhere"
  })
}
