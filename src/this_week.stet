// The open week as a member sees it, and saying who is coming.
import calls { Seen }
import time
import server/backend { Staff, Tx, User }
import ../share/limits { Limit }
import ./access
import ./account
import ./crops { Crop }
import ./standings
import ./state { Answer, OpenWeek, Stamp, State }
import ./turns { Ranking }
import ./weeks

pub type Attendance = coming | away | no_answer

pub data Attendee { key id: Text, name: Text, misses: Int, attendance: Attendance, is_me: Bool }

// `my_rank` counts from 1 among the crops that were picked, so 1 is the member's first choice.
pub data PickedCrop { crop: Crop, picked: Int, my_rank: Int?, my_limit: Limit? }

pub data ThisWeek {
  id: Text,
  day: time.Date,
  note: Text,
  harvest: List<PickedCrop>,  // in the member's own order
  everyone: List<Attendee>,   // in the order that they'd start if they all came
  answered_for_me: Text?,     // the steward's name, if one did
  my_lapsed_answer: LapsedAnswer?,
}

// Someone's latest answer, which doesn't count because it's for another day.
pub data LapsedAnswer { is_coming: Bool, day: time.Date }

pub data RollCallLine { member: Attendee, lapsed_answer: LapsedAnswer?, revision: Int }

pub data RollCall { week_id: Text, day: time.Date, lines: List<RollCallLine> }

export query get(user: User, db: State) -> ThisWeek? {
  access.check_member(user)
  week = try db.open_week
  given_by = week.answer_of(user.id)?.given_by else user.id
  ThisWeek {
    id: week.id,
    day: week.day,
    note: week.note,
    harvest: ranked_harvest(db, week, access.own_ranking(db, user)),
    everyone: attendees(db, week, user.id),
    answered_for_me: if given_by != user.id { Text(account.name_of(db, given_by)) } else { none },
    my_lapsed_answer: lapsed_answer(week, user.id),
  }
}

export query roll_call(staff: Staff, db: State) -> RollCall? {
  week = try db.open_week
  RollCall { week_id: week.id, day: week.day, lines: roll_call_lines(db, week, staff.id) }
}

fn roll_call_lines(db: State, week: OpenWeek, viewer_id: Str) -> List<RollCallLine> {
  attendees(db, week, viewer_id).map(member => RollCallLine {
    lapsed_answer: lapsed_answer(week, member.id),
    revision: week.answer_stamp(member.id).revision,
    member,
  })
}

fn lapsed_answer(week: OpenWeek, member_id: Str) -> LapsedAnswer? {
  if week.answer_of(member_id) is not none { return none }
  week.answers.get(member_id)
    .map(given => LapsedAnswer { is_coming: given.is_coming, day: given.day })
}

fn ranked_harvest(db: State, week: OpenWeek, ranking: Ranking) -> List<PickedCrop> {
  choices = ranking.crop_ids.filter(id => week.picked.has(id))
  harvest = crops.by_name(db).filter_map(crop => PickedCrop {
    picked: try week.picked.get(crop.id),
    my_rank: choices.find(crop.id).map(position => Int(position) + 1),
    my_limit: ranking.limits.get(crop.id),
    crop,
  })

  harvest.sorted_by(it => (it.my_rank is none, it.my_rank else 0))
}

fn attendees(db: State, week: OpenWeek, viewer_id: Str) -> List<Attendee> {
  standings.starting_order(db.standings()).map(standing => Attendee {
    id: standing.member_id,
    name: account.name_of(db, standing.member_id),
    misses: standing.misses,
    attendance: match week.answer_of(standing.member_id) {
      some(given) => if given.is_coming { :coming } else { :away }
      none => :no_answer
    },
    is_me: standing.member_id == viewer_id,
  })
}

// An answer names the day that its screen showed, so one that arrives late can't count for another.
fn still_open_on(db: State, week_id: Str, day: time.Date) -> OpenWeek {
  week = weeks.still_open(db, week_id)
  if week.day != day {
    fail calls.invalid("The pickup day has moved. Check the new day, and answer again.")
  }

  week
}

// The pickup is on `day`, and this is the member's answer for it.
spec fn has_answer(
  db: State,
  member_id: Str,
  day: time.Date,
  is_coming: Bool,
  screen: Int?,
) -> Bool {
  db.open_week is some(week)
    and week.day == day
    and week.answers.get(member_id) is some(saved)
    and saved.day == day
    and saved.is_coming == is_coming
    and saved.stamp.screen == screen
}

export mutation answer(
  user: User,
  edit db: State,
  edit tx: Tx,
  week_id: Text,
  day: time.Date,
  is_coming: Bool,
) {
  claim if succeeds { has_answer(db, tx.user_id, day, is_coming, none) }

  access.check_member(user)
  var week = still_open_on(db, week_id, day)
  stamp = week.answer_stamp(tx.user_id).next(none)
  week.answers[tx.user_id] = Answer { is_coming, given_by: tx.user_id, day, stamp }
  db.open_week = week
}

// For a member who has told the steward in person.
export mutation answer_for(
  _: Staff,
  edit db: State,
  edit tx: Tx,
  week_id: Text,
  day: time.Date,
  seen: Seen<RollCallLine>,
  screen: Int,
  is_coming: Bool,
) {
  // An answer replaces only the one that was seen, or this screen's own.
  spec replaced = (old db).open_week?.answers.get(seen.value.member.id)?.stamp else Stamp {}
  claim if succeeds {
    replaced.revision == seen.value.revision or replaced.screen == screen
  }

  claim if succeeds { has_answer(db, seen.value.member.id, day, is_coming, screen) }

  var week = still_open_on(db, week_id, day)
  id = seen.value.member.id
  line = roll_call_lines(db, week, tx.user_id).first_where(it => it.member.id == id)
    else fail calls.not_found("That person is no longer in the garden.")
  stamp = week.answer_stamp(id)
  if stamp.screen != screen { seen.check_unchanged(line) }
  week.answers[id] = Answer { is_coming, given_by: tx.user_id, day, stamp: stamp.next(screen) }
  db.open_week = week
}
