// A division as the page shows it, in a preview or once it's confirmed.
import fields
import json { Json }
import extra/text_order
import ./account
import ./crops { Crop }
import ./division { Division, FirstChoice }
import ./state { State }

pub data CropTotal { crop: Crop, picked: Int, left_over: Int }

// `count` includes the extras.
pub data Portion { crop: Crop, count: Int, extras: Int }

// `number` counts everyone's picks together, from 1. Rounds count from 0.
pub data Turn { number: Int, round: Int, crop_id: Text, is_extra: Bool }

pub data Basket {
  key member_id: Text,
  name: Text,
  is_me: Bool,
  place: Int,  // in the starting order, from 1
  misses_before: Int,
  first_choice: FirstChoice,
  portions: List<Portion>,
  turns: List<Turn>,  // one for each round in which they were handed something
}

pub Basket is fields.Fields

pub data Outcome { totals: List<CropTotal>, baskets: List<Basket> }

pub Outcome is Json

pub fn describe(db: State, divided: Division, viewer_id: Str) -> Outcome {
  claim result.baskets.size == divided.shares.size
  claim every place in 0..divided.shares.size { shows_share(result.baskets[place], divided, place) }
  claim every basket in result.baskets {
    basket.name == account.name_of(db, basket.member_id)
      and basket.is_me == (basket.member_id == viewer_id)
  }

  totals = totals_of(divided)
  var baskets = List<Basket>()
  for place, share in divided.shares {
    invariant baskets.size == place
    invariant every done in 0..place { shows_share(baskets[done], divided, done) }

    turns = turns_at(divided, place)
    baskets.push(Basket {
      member_id: share.member_id,
      name: account.name_of(db, share.member_id),
      is_me: share.member_id == viewer_id,
      place: place + 1,
      misses_before: share.misses_before,
      first_choice: share.first_choice,
      portions: portions_of(turns, totals),
      turns,
    })
  }

  Outcome { totals, baskets }
}

spec fn shows_share(basket: Basket, divided: Division, place: Int) -> Bool {
  share = divided.shares.get(place) else return false
  basket.member_id == share.member_id
    and basket.place == place + 1
    and basket.misses_before == share.misses_before
    and basket.first_choice == share.first_choice
    and shows_picks(basket.turns, divided, place)
    and (every portion in basket.portions {
      portion.count == handed_to(divided, place, portion.crop.id)
        and portion.extras == extras_to(divided, place, portion.crop.id)
    })
    and every id, _ in divided.harvest {
      handed_to(divided, place, id) == 0 or any portion in basket.portions { portion.crop.id == id }
    }
}

spec fn handed_to(divided: Division, place: Int, crop_id: Str) -> Int {
  divided.picks.count(pick => pick.place == place and pick.crop_id == crop_id)
}

spec fn extras_to(divided: Division, place: Int, crop_id: Str) -> Int {
  divided.picks.count(pick => pick.place == place and pick.crop_id == crop_id and pick.is_extra)
}

// Each turn is one of that member's picks, in the round that it was made in.
spec fn shows_picks(turns: [Turn], divided: Division, place: Int) -> Bool {
  every turn in turns {
    divided.picks.get(turn.number - 1) is some(pick)
      and pick.place == place
      and pick.round == turn.round
      and pick.crop_id == turn.crop_id
      and pick.is_extra == turn.is_extra
  }
}

fn totals_of(divided: Division) -> List<CropTotal> {
  claim every id, _ in divided.harvest {
    any total in result { total.crop.id == id }
  }

  var totals = divided.harvest.map((id, lot) => CropTotal {
    crop: Crop { id, name: lot.name, unit: lot.unit, picture: lot.picture },
    picked: lot.picked,
    left_over: lot.picked - divided.picks.count(pick => pick.crop_id == id),
  })

  text_order.sort_by(edit totals, total => total.crop.name)
  totals
}

fn turns_at(divided: Division, place: Size) -> List<Turn> {
  claim every id: Text {
    result.count(turn => turn.crop_id == id) == handed_to(divided, place, id)
  }

  claim every id: Text {
    result.count(turn => turn.crop_id == id and turn.is_extra) == extras_to(divided, place, id)
  }

  claim shows_picks(result, divided, place)

  var turns = List<Turn>()
  for i, pick in divided.picks {
    if pick.place != place { continue }
    turns.push(Turn {
      number: i + 1,
      round: pick.round,
      crop_id: pick.crop_id,
      is_extra: pick.is_extra,
    })
  }

  turns
}

fn portions_of(turns: [Turn], totals: [CropTotal]) -> List<Portion> {
  claim every total in totals {
    turns.count(turn => turn.crop_id == total.crop.id) == 0
      or any portion in result { portion.crop.id == total.crop.id }
  }

  totals.map(total => portion_of(total.crop, turns)).filter(portion => portion.count > 0)
}

pub fn portion_of(crop: Crop, turns: [Turn]) -> Portion {
  Portion {
    crop,
    count: turns.count(turn => turn.crop_id == crop.id),
    extras: turns.count(turn => turn.crop_id == crop.id and turn.is_extra),
  }
}
