// A member's own list of the crops that they want. Each change is about one crop, so changes from
// two devices don't overwrite each other.
import calls
import server/backend { Tx, User }
import server/private_rows { Private }
import ../share/limits { Limit, LimitChange }
import ./access
import ./crops { Crop }
import ./state { State }
import ./turns { Ranking }

// `limits` is by crop id.
pub data MyRanking { ranked: List<Crop>, unranked: List<Crop>, limits: Map<Text, Limit> }

export query mine(user: User, db: State) -> MyRanking {
  Ranking { crop_ids, limits } = access.own_ranking(db, user)
  MyRanking {
    ranked: crop_ids.filter_map(id => db.crops.get(id).map(saved => crops.shown(id, saved))),
    unranked: crops.by_name(db).filter(crop => not crop_ids.has(crop.id)),
    limits,
  }
}

// Adds a crop at the end of the list, unless it's ranked already.
export mutation add(user: User, edit db: State, edit tx: Tx, crop_id: Text) {
  var ranking = access.own_ranking(db, user)
  crop = crops.find(db, crop_id)
  if not ranking.crop_ids.has(crop.id) { ranking.crop_ids.push(crop.id) }
  save(edit db, tx, ranking)
}

// Moves a crop to just above another, or to the end if `above` is none.
export mutation move(user: User, edit db: State, edit tx: Tx, crop_id: Text, above: Text?) {
  ranking = access.own_ranking(db, user)
  var crop_ids = copy ranking.crop_ids
  _ = crop_ids.remove(position_of(crop_id, crop_ids))
  position = if above is some(other) { position_of(other, crop_ids) } else { crop_ids.size }
  crop_ids.insert(position, crop_id)
  save(edit db, tx, Ranking { ..ranking, crop_ids })
}

export mutation remove(user: User, edit db: State, edit tx: Tx, crop_id: Text) {
  var ranking = access.own_ranking(db, user)
  _ = ranking.limits.swap_remove(crop_id)
  ranking.crop_ids.retain(id => id != crop_id)
  save(edit db, tx, ranking)
}

export mutation change_limit(
  user: User,
  edit db: State,
  edit tx: Tx,
  crop_id: Text,
  change: LimitChange,
) {
  // What's sent is saved, and nothing else about the ranking changes.
  spec was = access.read_own(user, (old db).rankings.get(user.id))
  claim if succeeds and user.id == tx.user_id {
    now = access.read_own(user, db.rankings.get(user.id))
    now.crop_ids == was.crop_ids
      and (every id: Text { id == crop_id or now.limits.get(id) == was.limits.get(id) })
      and has_changed(was.limits.get(crop_id), now.limits.get(crop_id), change)
  }

  var ranking = access.own_ranking(db, user)
  crop = crops.find(db, crop_id)
  if not ranking.crop_ids.has(crop_id) {
    fail calls.invalid("{crop.name} isn't on your list. Add it before you set a limit.")
  }

  match limits.changed(ranking.limits.get(crop_id), change) {
    some(limit) => ranking.limits[crop_id] = limit
    none if change is :take_extras(true) =>
      fail calls.invalid("Set a limit for {crop.name} before you ask for extras.")
    none => _ = ranking.limits.swap_remove(crop_id)
  }

  save(edit db, tx, ranking)
}

spec fn has_changed(was: Limit?, now: Limit?, change: LimitChange) -> Bool {
  (was_ticked, is_ticked) = (was?.takes_extras == true, now?.takes_extras == true)
  match change {
    :set(most) => now?.most == most and is_ticked == was_ticked
    :clear => now is none
    :take_extras(is_wanted) => now?.most == was?.most and is_ticked == is_wanted
  }
}

fn position_of(crop_id: Str, crop_ids: [Text]) -> Size {
  crop_ids.find_where(id => id == crop_id)
    else fail calls.invalid("Your ranking has changed since you saw it. Try that move again.")
}

fn save(edit db: State, tx: Tx, take ranking: Ranking) {
  db.rankings.put(tx.user_id, Private(tx.user_id, ranking))
}
