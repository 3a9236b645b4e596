import ./turns { Wish, ranking_of }

pub fn harvest_of(counts: [(CropName, Quantity)]) -> Harvest {
  Map.of(
    counts,
    ((name, picked)) => (Text(name), Lot { name, unit: :bunch, picture: :sprout, picked }),
  )
}

pub fn taker(member_id: Str, crop_ids: List<Text>) -> Taker {
  Taker { member_id, misses: 0, ranking: Ranking { crop_ids } }
}

test "a miss is coming and getting none of your first choice" {
  takers = [
    taker("ann", ["fig", "kale"]),
    taker("bo", ["fig", "kale"]),
    taker("cy", ["pumpkin", "kale"]),
    taker("di", ["pumpkin", "fig"]),
    taker("ed", ["pumpkin"]),
    taker("flo", []),
  ]
  division = divide(harvest_of([("fig", 1), ("kale", 4)]), takers)
  expect division.shares.map(share => share.first_choice)
    == [:received, :missed, :received, :missed, :not_picked, :not_picked]
  expect division.is_miss_for("bo")
  expect not division.is_miss_for(each("ann", "ed", "someone who was away"))
}

type SampleCrop = fig | kale | leek | pumpkin

test "nobody misses unless those who started earlier took it all in the first round" (
  wishes: List<List<SampleCrop>>,
) {
  harvest = harvest_of([("fig", 1), ("kale", 2), ("leek", 3)])
  takers = wishes.map(wanted => taker("someone", wanted.map(crop => Text(crop.name))))
  division = divide(harvest, takers)
  for place, share in division.shares {
    favorite = wishes[place].first_where(crop => crop is not :pumpkin) else continue
    taken = division.picks.count(
      pick => pick.round == 0 and pick.place < place and pick.crop_id == favorite.name
    )
    expect (share.first_choice is :missed)
      == (taken == (harvest.get(favorite.name) else never).picked)
  }
}

test "limits and ticks never change who misses" (wishes: List<List<Wish>>) {
  harvest = harvest_of([("fig", 1), ("kale", 2), ("leek", 9)])
  limited = wishes.map(wanted => Taker { ..taker("someone", []), ranking: ranking_of(wanted) })
  unlimited = limited.map(it => taker("someone", it.ranking.crop_ids))
  expect divide(harvest, limited).shares == divide(harvest, unlimited).shares
}
