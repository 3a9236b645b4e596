// How limits and ticks shape a division, and what people are shown of it.
import server/scenarios
import ./garden {
  Garden, baskets_in, come, confirm_week, first_week, limits_of, open_week, pick, planted,
  previewed, set_limit,
}
import ./main { play }
import ./outcome { Outcome }

with scenarios

// The first week, with more kale. Returns its id.
fn week_of_kale(garden: Garden, kale: Int = 9, basil: Int = 2) -> Text {
  id = first_week(garden)
  pick(garden.sam, [
    (garden.tomatoes, 2),
    (garden.kale, kale),
    (garden.basil, basil),
    (garden.pumpkins, 3),
  ])
  id
}

fn limit_kale(garden: Garden) {
  set_limit(garden.ann, garden.kale, 1)
  set_limit(garden.bo, garden.kale, 2)
  set_limit(garden.cy, garden.kale, 2)
}

fn left_over(shown: Outcome) -> Text {
  shown.totals.filter(it => it.left_over > 0).map(it => "{it.left_over} {it.crop.name}").join(", ")
}

fn missed(shown: Outcome) -> List<Text> {
  shown.baskets.filter(it => it.first_choice is :missed).map(it => it.name)
}

test "with no limits, a crop goes around until it's gone" {
  play(() => {
    garden = planted()
    _ = week_of_kale(garden)
    shown = previewed(garden.sam).outcome
    expect baskets_in(shown)
      == ["ann: 2 Kale, 1 Tomatoes", "bo: 3 Kale, 1 Tomatoes", "cy: 2 Basil, 4 Kale"]
    expect left_over(shown) == "3 Pumpkins" and missed(shown) == ["cy"]
  })
}

test "what's beyond everyone's limits is left over, and the limits carry over" {
  play(() => {
    garden = planted()
    _ = week_of_kale(garden)
    limit_kale(garden)
    shown = previewed(garden.sam).outcome
    expect baskets_in(shown)
      == ["ann: 1 Kale, 1 Tomatoes", "bo: 2 Kale, 1 Tomatoes", "cy: 2 Basil, 2 Kale"]
    expect left_over(shown) == "4 Kale, 3 Pumpkins" and missed(shown) == ["cy"]
    confirm_week(garden.sam)

    members = [copy garden.ann, copy garden.bo, copy garden.cy]
    come(members, open_week(garden.sam, "2027-03-13"))
    pick(garden.sam, [(garden.kale, 9)])
    expect members.map(limits_of) == ["1 Kale", "2 Kale", "2 Kale"]
    expect baskets_in(previewed(garden.sam).outcome) == ["cy: 2 Kale", "bo: 2 Kale", "ann: 1 Kale"]
  })
}
