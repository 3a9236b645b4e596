// The garden that most scenes start from.
import calls { Edit, ExportCall, Seen }
import time
import server/scenarios { TestClient }
import ../share/limits { Most }
import ../share/produce { CropName, Picture, Unit }
import ./basket_marks
import ./baskets
import ./crops { CropDetails }
import ./dividing { Preview }
import ./outcome { Outcome }
import ./people { id_of, invited }
import ./rankings
import ./this_week
import ./weeks { WeekDetails }

// Sam is the steward. The members joined in this order, after the admin and Sam.
pub data Garden {
  sam: TestClient,
  ann: TestClient,
  bo: TestClient,
  cy: TestClient,
  ann_id: Text,
  basil: Text,
  kale: Text,
  pumpkins: Text,
  tomatoes: Text,
}

pub fn planted() -> Garden {
  ((sam, _), (ann, ann_id)) = (invited("sam", :steward), invited("ann"))
  Garden {
    bo: invited("bo").0,
    cy: invited("cy").0,
    tomatoes: plant(sam, "Tomatoes", :basket, :tomato),
    kale: plant(sam, "Kale", :bunch, :greens),
    basil: plant(sam, "Basil", :bunch, :herbs),
    pumpkins: plant(sam, "Pumpkins", :basket, :pumpkin),
    sam,
    ann,
    ann_id,
  }
}

pub fn plant(steward: TestClient, name: CropName, unit: Unit, picture: Picture) -> Text {
  steward.send(Server.crops.add(CropDetails { name, unit, picture }))
}

pub fn rank(member: TestClient, crop_ids: [Str]) {
  for id in crop_ids { member.send(Server.rankings.add(id)) }
}

pub fn set_limit(member: TestClient, crop_id: Str, most: Most, takes_extras: Bool = false) {
  member.send(Server.rankings.change_limit(crop_id, :set(most)))
  member.send(Server.rankings.change_limit(crop_id, :take_extras(takes_extras)))
}

// The member's saved limits, in the order of their list.
pub fn limits_of(member: TestClient) -> Text {
  mine = member.send(Server.rankings.mine())
  lines = mine.ranked.filter_map(crop => {
    limit = try mine.limits.get(crop.id)
    "{limit.most} {crop.name}{if limit.takes_extras { " with extras" } else { "" }}"
  })

  lines.join(", ")
}

// Returns the week's id.
pub fn open_week(steward: TestClient, day: Str) -> Text {
  steward.send(Server.weeks.open(WeekDetails { day: date(day) }))
}

pub fn move_day(steward: TestClient, day: Str) {
  plan = steward.send(Server.weeks.plan()) else panic("no week is open")
  moved = WeekDetails { ..plan.details, day: date(day) }
  _ = steward.send(Server.weeks.update(plan.id, Edit.of(plan.details, moved)))
}

pub fn date(day: Str) -> time.Date { time.Date.parse(day) else panic("no date") }

// Replaces the open week's harvest.
pub fn pick(steward: TestClient, counts: [(Text, Int)]) {
  plan = steward.send(Server.weeks.plan()) else panic("no week is open")
  for line in plan.harvest {
    count = counts.first_where(it => it.0 == line.crop.id)?.1 else 0
    steward.send(Server.weeks.set_count(plan.id, Seen.of(line), new_screen(), count))
  }
}

// Answers for the day that's showing, or for today if no week is open.
pub fn say(member: TestClient, week_id: Str, is_coming: Bool) {
  day = member.send(Server.this_week.get())?.day else time.date(Clock.now())
  member.send(Server.this_week.answer(week_id, day, is_coming))
}

pub fn come(members: [TestClient], week_id: Str) {
  for member in members { say(member, week_id, true) }
}

// The steward answers for someone, from a roll call that's up to date.
pub fn mark(steward: TestClient, name: Str, is_coming: Bool) {
  steward.send(marking(steward, name, is_coming))
}

// That call, to send later or as someone else.
pub fn marking(steward: TestClient, name: Str, is_coming: Bool) -> ExportCall<()> {
  list = steward.send(Server.this_week.roll_call()) else panic("no week is open")
  line = list.lines.first_where(it => it.member.name == name) else panic("not listed")
  Server.this_week.answer_for(list.week_id, list.day, Seen.of(line), new_screen(), is_coming)
}

pub fn new_screen() -> Int { Random.below(1 << 50) }

// Gets a week ready to divide, and returns its id. By hand, its turns go like this:
//
//   Round 1: Ann takes tomatoes, Bo the last tomatoes, and Cy misses them and takes kale.
//   Round 2: Cy, Bo and Ann take the rest of the kale.
//   Rounds 3 and 4: Cy takes the basil, which nobody else wants. The pumpkins are left over.
pub fn first_week(garden: Garden) -> Text {
  Garden { sam, ann, bo, cy, basil, kale, pumpkins, tomatoes, .. } = garden
  rank(ann, [tomatoes, kale])
  rank(bo, [tomatoes, kale])
  rank(cy, [tomatoes, kale, basil])
  id = open_week(sam, "2027-03-06")
  pick(sam, [(tomatoes, 2), (kale, 4), (basil, 2), (pumpkins, 3)])
  come([ann, bo, cy], id)
  id
}

pub fn previewed(steward: TestClient) -> Preview {
  :ready(preview) = steward.send(Server.dividing.preview()) else panic("it isn't ready to divide")
  preview
}

pub fn confirm_week(steward: TestClient) {
  steward.send(Server.dividing.confirm(Seen.of(previewed(steward).proposal)))
}

// The steward puts a mark on someone's basket or takes it off, from a screen that's up to date.
pub fn mark_basket(steward: TestClient, week_id: Str, name: Str, is_uncollected: Bool) {
  steward.send(marking_basket(steward, week_id, name, is_uncollected))
}

// That call, to send later or as someone else.
pub fn marking_basket(
  steward: TestClient,
  week_id: Str,
  name: Str,
  is_uncollected: Bool,
) -> ExportCall<()> {
  id = id_of(steward, name)
  revision = steward.send(Server.baskets.of_week(week_id)).marks.get(id)?.revision else 0
  Server.basket_marks.set(week_id, id, Seen.of(revision), new_screen(), is_uncollected)
}

// The names on a week's marked baskets.
pub fn uncollected(viewer: TestClient, week_id: Str) -> List<Text> {
  report = viewer.send(Server.baskets.of_week(week_id))
  report.outcome.baskets
    .filter(it => (report.marks.get(it.member_id) else panic("it has no mark")).is_uncollected)
    .map(it => it.name)
}

pub fn baskets_in(shown: Outcome) -> List<Text> {
  shown.baskets.map(basket => {
    contents = basket.portions.map(it => {
      "{it.count} {it.crop.name}{if it.extras > 0 { " ({it.extras} extra)" } else { "" }}"
    })

    "{basket.name}: {contents.join(", ")}"
  })
}
