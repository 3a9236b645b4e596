// A division as the page shows it, in a preview or once it's confirmed.
import fields
import json { Json }
import extra/text_order
import ./account
import ./crops { Crop }
import ./division { Division, FirstChoice }
import ./state { State }

pub data CropTotal { crop: Crop, picked: Int, left_over: Int }

pub data Portion { crop: Crop, count: Int }

// `number` counts everyone's picks together, from 1.
pub data Turn { number: Int, crop_id: Text }

pub data Basket {
  key member_id: Text,
  name: Text,
  is_me: Bool,
  place: Int,  // in the starting order, from 1
  misses_before: Int,
  first_choice: FirstChoice,
  portions: List<Portion>,
  turns: List<Turn>,  // one for each round, until there was nothing more that they wanted
}

pub Basket is fields.Fields

pub data Outcome { totals: List<CropTotal>, baskets: List<Basket> }

pub Outcome is Json

pub fn describe(db: State, divided: Division, viewer_id: Str) -> Outcome {
  totals = totals_of(divided)
  var baskets = List<Basket>()
  for place, share in divided.shares {
    turns = turns_at(divided, place)
    baskets.push(Basket {
      member_id: share.member_id,
      name: account.name_of(db, share.member_id),
      is_me: share.member_id == viewer_id,
      place: place + 1,
      misses_before: share.misses_before,
      first_choice: share.first_choice,
      portions: portions_of(turns, totals),
      turns,
    })
  }

  Outcome { totals, baskets }
}

fn totals_of(divided: Division) -> List<CropTotal> {
  var totals = divided.harvest.map((id, lot) => CropTotal {
    crop: Crop { id, name: lot.name, unit: lot.unit, picture: lot.picture },
    picked: lot.picked,
    left_over: lot.picked - divided.picks.count(pick => pick.crop_id == id),
  })

  text_order.sort_by(edit totals, total => total.crop.name)
  totals
}

fn turns_at(divided: Division, place: Size) -> List<Turn> {
  var turns = List<Turn>()
  for i, pick in divided.picks {
    if pick.place == place { turns.push(Turn { number: i + 1, crop_id: pick.crop_id }) }
  }

  turns
}

fn portions_of(turns: [Turn], totals: [CropTotal]) -> List<Portion> {
  totals
    .map(total => Portion {
      crop: total.crop,
      count: turns.count(turn => turn.crop_id == total.crop.id),
    })
    .filter(portion => portion.count > 0)
}
