// The list of what the garden grows, which stewards keep.
import calls { Edit, Seen }
import unicode
import extra/text_order
import server/backend { Staff, Tx }
import ../share/produce { CropName, Picture, Unit }
import ./state { State }

pub data Crop { key id: Text, name: CropName, unit: Unit, picture: Picture }

// What a steward fills in.
pub data CropDetails { name: CropName, unit: Unit = :bunch, picture: Picture = :sprout }

pub fn shown(id: Str, saved: state.Crop) -> Crop {
  Crop { id, name: saved.name, unit: saved.unit, picture: saved.picture }
}

pub fn by_name(db: State) -> List<Crop> {
  var crops = db.crops.all().map(row => shown(row.key(), row.value()))
  text_order.sort_by(edit crops, crop => crop.name)
  crops
}

pub fn find(db: State, id: Str) -> Crop {
  shown(id, db.crops.get(id) else fail calls.not_found("That crop has been removed."))
}

// Members get the crops from `rankings.mine`.
export query list(_: Staff, db: State) -> List<Crop> { by_name(db) }

export mutation add(_: Staff, edit db: State, edit tx: Tx, details: CropDetails) -> Text {
  id = tx.new_id()
  db.crops.insert(id, to_save(db, id, details))
  id
}

export mutation update(
  _: Staff,
  edit db: State,
  id: Text,
  change: Edit<CropDetails>,
) -> CropDetails {
  Crop { name, unit, picture, .. } = find(db, id)
  details = change.over(CropDetails { name, unit, picture })
  if details.unit != unit { check_not_picked(db, id) }
  db.crops.put(id, to_save(db, id, details))
  details
}

export mutation remove(_: Staff, edit db: State, seen: Seen<Crop>) {
  crop = find(db, seen.value.id)
  seen.check_unchanged(crop)
  check_not_picked(db, crop.id)
  db.crops.remove(crop.id)
}

fn to_save(db: State, id: Str, details: CropDetails) -> state.Crop {
  CropDetails { name, unit, picture } = details
  check_name_is_free(db, id, name)
  state.Crop { name, unit, picture }
}

fn check_name_is_free(db: State, id: Str, name: Str) {
  wanted = name_key(name)
  if by_name(db).any(other => other.id != id and name_key(other.name) == wanted) {
    fail calls.invalid("The garden already has a crop with that name.", field: "name")
  }
}

// The page doesn't show which spaces a name has, or how many.
fn name_key(name: Str) -> Text {
  var letters = ""
  for char in name.chars {
    if not "{char}".is_blank() { letters.push_char(char) }
  }

  unicode.name_key(letters)
}

fn check_not_picked(db: State, id: Str) {
  if db.open_week is some(week) and week.picked.has(id) {
    fail calls.invalid("That crop is counted in this week's harvest. Clear its count first.")
  }
}
