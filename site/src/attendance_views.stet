// Who is coming to the open week.
import avatar { Avatar }
import locale
import time
import ../../src/this_week { Attendance, Attendee, RollCall, RollCallLine }
import ./entering
import ./wording

pub view StartingOrder(everyone: [Attendee]) {
  live coming = everyone.filter(it => it.attendance is :coming)

  if @coming.is_empty() {
    <p class="empty">"Nobody has said that they're coming yet."</p>
  }
  <ol class="list order">
    for place, member in @coming {
      <li>
        <span class="rank">{place + 1}</span>
        <Avatar name={member.name}/>
        <div><MemberName name={member.name} is_me={member.is_me}/></div>
        <span class="muted">{wording.misses(member.misses)}</span>
      </li>
    }
  </ol>
  <Absent label="Away" members={everyone.filter(it => it.attendance is :away)}/>
  <Absent label="No answer yet" members={everyone.filter(it => it.attendance is :no_answer)}/>
}

pub view MemberName(name: Str, is_me: Bool) {
  <span class="member-name" class.me={is_me}>
    if is_me { "{name} (you)" } else { {name} }
  </span>
}

view Absent(label: Str, members: [Attendee]) {
  if not members.is_empty() {
    <p class="muted">"{label}: {members.map(it => it.name).join(", ")}"</p>
  }
}

// A tap shows at once, while it's being saved.
pub fn as_last_tapped(saved: Attendance, unsaved: Bool?) -> Attendance {
  is_coming = unsaved else return saved
  if is_coming { :coming } else { :away }
}

// The steward's list, where they can answer for anyone.
pub view RollCallList(roll_call: RollCall) {
  live coming = roll_call.lines.count(it => it.member.attendance is :coming)

  <p class="muted">"{@coming} of {roll_call.lines.size} coming. No answer counts as away."</p>
  <ul class="list">
    for line in roll_call.lines key line.member.id {
      <RollCallRow week_id={roll_call.week_id} day={roll_call.day} line={line}/>
    }
  </ul>
}

view RollCallRow(week_id: Str, day: time.Date, line: RollCallLine) {
  live entries = entering.entries(line)
  live unsaved = Server.this_week.answer_for.pending.last_where(
    it => it.args.seen.value.member.id == line.member.id
  )
  live attendance = as_last_tapped(line.member.attendance, @unsaved?.args.is_coming)

  // A button that awaited its save would drop taps until that was over.
  action answer(is_coming: Bool) {
    overlap if running

    await @entries.save(
      @entries.seen,
      (seen, screen) => await Server.this_week.answer_for(week_id, day, seen, screen, is_coming),
    )
  }

  member = line.member

  <li>
    <div>
      <MemberName name={member.name} is_me={member.is_me}/>
      if line.lapsed_answer is some(was) {
        <small>
          "Was {if was.is_coming { "coming" } else { "away" }} on {locale.date(was.day, :month_and_day)}"
        </small>
      }
    </div>
    <span class="segmented">
      <button
        aria-label="{member.name} is coming"
        aria-pressed={@attendance is :coming}
        on.click={answer(true)}
      >
        "Coming"
      </button>
      <button
        aria-label="{member.name} is away"
        aria-pressed={@attendance is :away}
        on.click={answer(false)}
      >
        "Away"
      </button>
    </span>
  </li>
}
