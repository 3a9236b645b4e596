// One week's harvest, divided among those who came. A division has its own copy of each crop, so
// it reads the same if one is edited or removed later.
import ../share/produce { CropName, Picture, Quantity, Unit }
import ./turns { Pick, Ranking, Stock }

// What was picked of one crop.
pub data Lot { name: CropName, unit: Unit, picture: Picture, picked: Quantity }

// By crop id.
pub type Harvest = Map<Text, Lot>

// What became of a member's first choice. They have none if nothing that they ranked was picked.
pub type FirstChoice = received | missed | not_picked

// A member who is coming, with their misses so far this season.
pub data Taker { member_id: Text, misses: Size, ranking: Ranking }

// A member who came.
pub data Share { member_id: Text, misses_before: Size, first_choice: FirstChoice }

// `shares` is in the starting order, so a pick's place says whose it is.
pub data Division { harvest: Harvest, shares: List<Share>, picks: List<Pick> }

// `takers` is in the starting order.
pub fn divide(harvest: Harvest, takers: [Taker]) -> Division {
  claim result.follows_turns(takers.map(taker => taker.ranking))
  claim result.is_within_harvest()
  claim terminates
  claim identical(result.harvest, harvest) and result.shares.size == takers.size
  claim every place in 0..takers.size {
    result.shares[place].member_id == takers[place].member_id
      and result.shares[place].misses_before == takers[place].misses
  }

  // Nobody is handed a crop that they didn't rank.
  claim every pick in result.picks {
    pick.place < takers.size and takers[pick.place].ranking.crop_ids.has(pick.crop_id)
  }

  picks = turns.take_turns(stock_of(harvest), takers.map(taker => taker.ranking))
  shares = List.filled_by(takers.size, place => Share {
    member_id: takers[place].member_id,
    misses_before: takers[place].misses,
    first_choice: judge_first_choice(takers[place].ranking.crop_ids, harvest, picks, place),
  })

  Division { harvest, shares, picks }
}

fn stock_of(harvest: Harvest) -> Stock {
  claim every id: Text { (result.get(id) else 0) == picked_of(harvest, id) }

  var stock = Stock()
  for id, lot in harvest { stock[id] = lot.picked }
  stock
}

// The picks are what taking turns gives, and each share says what became of its first choice.
// `rankings` has an item for each place.
pub spec fn Division.follows_turns(self, rankings: [Ranking]) -> Bool {
  rankings.size == @shares.size
    and turns.are_fair(@picks, rankings, stock_of(@harvest))
    and turns.keep_to_limits(@picks, rankings)
    and turns.spare_only_what_is_unwanted(@picks, rankings, stock_of(@harvest))
    and every place in 0..rankings.size {
      (wanted, verdict) = (rankings[place].crop_ids, @shares[place].first_choice)
      (verdict is :missed) == gets_no_first_choice(wanted, @harvest, @picks, place)
        and (verdict is :not_picked) == every id in wanted { not @harvest.has(id) }
    }
}

spec fn picked_of(harvest: Harvest, id: Str) -> Int {
  if harvest.get(id) is some(lot) { lot.picked } else { 0 }
}

spec fn gets_no_first_choice(choices: [Text], harvest: Harvest, picks: [Pick], place: Int) -> Bool {
  any rank in 0..choices.size {
    harvest.has(choices[rank])
      and (every higher in 0..rank { not harvest.has(choices[higher]) })
      and (every pick in picks { pick.place != place or pick.crop_id != choices[rank] })
  }
}

// A member's first choice is the crop that they rank highest among those that were picked.
fn judge_first_choice(
  choices: [Text],
  harvest: Harvest,
  picks: [Pick],
  place: Size,
) -> FirstChoice {
  claim (result is :missed) == gets_no_first_choice(choices, harvest, picks, place)
  claim (result is :not_picked) == every id in choices { not harvest.has(id) }

  favorite = choices.first_where(id => harvest.has(id)) else return :not_picked
  if picks.any(pick => pick.place == place and pick.crop_id == favorite) {
    :received
  } else {
    :missed
  }
}

// Returns none for someone who was away.
pub fn Division.place_of(self, member_id: Str) -> Size? {
  @shares.find_where(share => share.member_id == member_id)
}

pub fn Division.is_miss_for(self, member_id: Str) -> Bool {
  @shares.any(share => share.member_id == member_id and share.first_choice is :missed)
}

pub fn Division.is_within_harvest(self) -> Bool {
  @picks.all(pick => @harvest.has(pick.crop_id))
    and @harvest.all((id, lot) => @picks.count(pick => pick.crop_id == id) <= lot.picked)
}
