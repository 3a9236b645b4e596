// A member's own list of the crops that they want. Each change is about one crop, so changes from
// two devices don't overwrite each other.
import calls
import server/backend { Tx, User }
import server/private_rows { Private }
import ./access
import ./crops { Crop }
import ./state { Ranking, State }

pub data MyRanking { ranked: List<Crop>, unranked: List<Crop> }

export query mine(user: User, db: State) -> MyRanking {
  crop_ids = access.own_ranking(db, user)
  MyRanking {
    ranked: crop_ids.filter_map(id => db.crops.get(id).map(saved => crops.shown(id, saved))),
    unranked: crops.by_name(db).filter(crop => not crop_ids.has(crop.id)),
  }
}

// Adds a crop at the end of the list, unless it's ranked already.
export mutation add(user: User, edit db: State, edit tx: Tx, crop_id: Text) {
  var crop_ids = access.own_ranking(db, user)
  crop = crops.find(db, crop_id)
  if not crop_ids.has(crop.id) { crop_ids.push(crop.id) }
  save(edit db, tx, crop_ids)
}

// Moves a crop to just above another, or to the end if `above` is none.
export mutation move(user: User, edit db: State, edit tx: Tx, crop_id: Text, above: Text?) {
  var crop_ids = access.own_ranking(db, user)
  _ = crop_ids.remove(position_of(crop_id, crop_ids))
  position = if above is some(other) { position_of(other, crop_ids) } else { crop_ids.size }
  crop_ids.insert(position, crop_id)
  save(edit db, tx, crop_ids)
}

export mutation remove(user: User, edit db: State, edit tx: Tx, crop_id: Text) {
  crop_ids = access.own_ranking(db, user).filter(id => id != crop_id)
  save(edit db, tx, crop_ids)
}

fn position_of(crop_id: Str, crop_ids: [Text]) -> Size {
  crop_ids.find_where(id => id == crop_id)
    else fail calls.invalid("Your ranking has changed since you saw it. Try that move again.")
}

fn save(edit db: State, tx: Tx, take crop_ids: List<Text>) {
  db.rankings.put(tx.user_id, Private(tx.user_id, Ranking { crop_ids }))
}
