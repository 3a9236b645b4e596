// The open week as a steward manages it: its pickup day, and what's been picked.
import calls { Edit, Seen }
import time
import server/backend { Staff, Tx }
import ../share/produce { Count, Quantity }
import ./crops { Crop }
import ./state { Note, OpenWeek, Stamp, State }

const max_days_ahead = 28

pub data WeekDetails { day: time.Date, note: Note = "", starts_season: Bool = false }

pub data HarvestLine { crop: Crop, picked: Count, revision: Int }

// `harvest` has a line for each of the garden's crops.
pub data WeekPlan { id: Text, details: WeekDetails, harvest: List<HarvestLine> }

// Each change names the week that it's meant for, so one that arrives late can't land in the next.
pub fn still_open(db: State, id: Str) -> OpenWeek {
  if db.open_week is some(week) and week.id == id { return week }
  fail calls.invalid("That week has been confirmed or canceled, so it can't be changed.")
}

export query plan(_: Staff, db: State) -> WeekPlan? { db.open_week.map(week => plan_of(db, week)) }

fn plan_of(db: State, week: OpenWeek) -> WeekPlan {
  WeekPlan {
    id: week.id,
    details: WeekDetails { day: week.day, note: week.note, starts_season: week.starts_season },
    harvest: crops.by_name(db).map(crop => line_for(crop, week)),
  }
}

fn line_for(crop: Crop, week: OpenWeek) -> HarvestLine {
  HarvestLine {
    crop,
    picked: week.picked.get(crop.id) else 0,
    revision: week.count_stamp(crop.id).revision,
  }
}

export mutation open(_: Staff, edit db: State, edit tx: Tx, details: WeekDetails) -> Text {
  if db.open_week is not none {
    fail calls.invalid("A week is open already. Confirm or cancel it first.")
  }

  WeekDetails { day, note, starts_season } = details
  check_day(db, day, tx.now)
  id = tx.new_id()
  db.open_week = OpenWeek { id, day, note, starts_season }
  id
}

export mutation update(
  _: Staff,
  edit db: State,
  edit tx: Tx,
  id: Text,
  change: Edit<WeekDetails>,
) -> WeekDetails {
  claim db.open_week?.answers == (old db).open_week?.answers
  claim db.open_week?.picked == (old db).open_week?.picked

  week = still_open(db, id)
  details = change.over(plan_of(db, week).details)
  WeekDetails { day, note, starts_season } = details
  if day != week.day { check_day(db, day, tx.now) }
  db.open_week = OpenWeek { ..week, day, note, starts_season }
  details
}

fn check_day(db: State, day: time.Date, now: Moment) {
  // In the evening, a garden that's west of Greenwich is still on the day before.
  days_ahead = Int(day.day_number()) - time.date(now).day_number()
  if days_ahead < -1 {
    fail calls.invalid("That day has already passed.", field: "day")
  }

  if days_ahead > max_days_ahead {
    fail calls.invalid("Choose a day within the next four weeks.", field: "day")
  }

  if db.divided.all().values().any(week => week.day == day) {
    fail calls.invalid("That day's harvest has been divided already.", field: "day")
  }
}

// Each crop is saved by itself, so several stewards can count at once.
export mutation set_count(
  _: Staff,
  edit db: State,
  id: Text,
  seen: Seen<HarvestLine>,
  screen: Int,
  count: Count,
) {
  // A count replaces only the one that was seen, or this screen's own.
  spec crop_id = seen.value.crop.id
  spec replaced = (old db).open_week?.count_stamps.get(crop_id) else Stamp {}
  claim if succeeds {
    replaced.revision == seen.value.revision or replaced.screen == screen
  }

  claim if succeeds {
    db.open_week is some(saved)
      and (saved.picked.get(crop_id) else 0) == count
      and saved.count_stamps.get(crop_id)?.screen == screen
  }

  var week = still_open(db, id)
  crop = crops.find(db, seen.value.crop.id)
  stamp = week.count_stamp(crop.id)
  seen.check_unchanged(
    // This screen's own last entry isn't news, but a change to the crop's unit is.
    if stamp.screen == screen { HarvestLine { ..seen.value, crop } } else { line_for(crop, week) },
    message: "That crop's count has just been changed. Check it, and try again.",
  )
  match Quantity.of(count) {
    some(picked) => week.picked[crop.id] = picked
    none => _ = week.picked.swap_remove(crop.id)
  }

  week.count_stamps[crop.id] = stamp.next(screen)
  db.open_week = week
}

export mutation cancel(_: Staff, edit db: State, seen: Seen<WeekPlan>) {
  seen.check_unchanged(plan_of(db, still_open(db, seen.value.id)))
  db.open_week = none
}
