// The garden that most scenes start from.
import calls { Edit }
import time
import server/scenarios { TestClient }
import ../share/produce { CropName, Picture, Unit }
import ./crops { CropDetails }
import ./people { invited }
import ./rankings
import ./this_week
import ./weeks { HarvestLine, HarvestSheet, WeekDetails }

// Sam is the steward. The members joined in this order, after the admin and Sam.
pub data Garden {
  sam: TestClient,
  ann: TestClient,
  bo: TestClient,
  cy: TestClient,
  ann_id: Text,
  basil: Text,
  kale: Text,
  pumpkins: Text,
  tomatoes: Text,
}

pub fn planted() -> Garden {
  ((sam, _), (ann, ann_id)) = (invited("sam", :steward), invited("ann"))
  Garden {
    bo: invited("bo").0,
    cy: invited("cy").0,
    tomatoes: plant(sam, "Tomatoes", :basket, :tomato),
    kale: plant(sam, "Kale", :bunch, :greens),
    basil: plant(sam, "Basil", :bunch, :herbs),
    pumpkins: plant(sam, "Pumpkins", :basket, :pumpkin),
    sam,
    ann,
    ann_id,
  }
}

pub fn plant(steward: TestClient, name: CropName, unit: Unit, picture: Picture) -> Text {
  steward.send(Server.crops.add(CropDetails { name, unit, picture }))
}

pub fn rank(member: TestClient, crop_ids: [Str]) {
  for id in crop_ids { member.send(Server.rankings.add(id)) }
}

// Returns the week's id.
pub fn open_week(steward: TestClient, day: Str) -> Text {
  steward.send(Server.weeks.open(WeekDetails { day: time.Date.parse(day) else panic("no date") }))
}

// Replaces the open week's harvest.
pub fn pick(steward: TestClient, counts: [(Text, Int)]) {
  plan = steward.send(Server.weeks.plan()) else panic("no week is open")
  lines = counts.map(((crop_id, picked)) => HarvestLine { crop_id, picked })
  _ = steward.send(Server.weeks.set_harvest(plan.id, Edit.of(plan.harvest, HarvestSheet { lines })))
}

pub fn come(members: [TestClient], week_id: Str) {
  for member in members { member.send(Server.this_week.answer(week_id, true)) }
}
