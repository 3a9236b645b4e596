// The season's record of missed first choices, which sets the next starting order.
import locale
import router
import extra/data_table
import ../../src/record { MemberRecord, SeasonRecord, WeekSummary }
import ./attendance_views { MemberName }
import ./layout { Shell }
import ./marks { Legend, MarkDot }
import ./wording

view SeasonScreen(number: Int? = none) at "/season" in Shell {
  live shown = await Server.record.of_season(number)
  live mine = @shown.members.first_where(member => member.is_me)

  <title>"Season record"</title>
  <header>
    <hgroup>
      <h1>"Season record"</h1>
      <p>
        "More missed first choices mean an earlier start. Among equals, whoever started later last time goes first."
      </p>
    </hgroup>
    if @shown.current_season > 1 { <SeasonPicker shown={@shown}/> }
  </header>
  if @mine is some(me) { <MyFigures me={me}/> }
  <div class="columns">
    <section class="wide">
      <h2>"Everyone"</h2>
      <RecordTable shown={@shown}/>
      <Legend/>
    </section>
    <section>
      <h2>"Your weeks"</h2>
      <WeekList weeks={@shown.weeks} mine={@mine}/>
    </section>
  </div>
}

view SeasonPicker(shown: SeasonRecord) {
  <select
    aria-label="Which season"
    value={shown.season}
    on.change={router.push("/season?number={value}")}
  >
    for season in reverse 1..=shown.current_season {
      <option value={season}>"Season {season}"</option>
    }
  </select>
}

view MyFigures(me: MemberRecord) {
  <dl class="stats">
    <div><dt>"Your misses"</dt><dd>{me.misses}</dd></div>
    <div><dt>"Got first choice"</dt><dd>{me.marks.count(mark => mark is :received)}</dd></div>
    <div><dt>"Weeks away"</dt><dd>{me.marks.count(mark => mark is :away)}</dd></div>
    if me.next_place is some(place) {
      <div><dt>"Next start, if all come"</dt><dd>{wording.ordinal(place)}</dd></div>
    }
  </dl>
}

view RecordTable(shown: SeasonRecord) {
  live columns = [
    data_table.column("name", "Member"),
    data_table.column(
      "next_place",
      "Starts",
      hidden: shown.season < shown.current_season,
      cell_class: "card-top",
    ),
    data_table.column("misses", "Misses"),
    data_table.column("weeks_came", "Came", cell_class: "wide-only"),
    data_table.column("by_week", "Week by week", cell_class: "wrap", has_data: false),
  ]
  live table = data_table.table(shown.members, member => member.id, @columns)

  <data_table.Table table={@table} label="Season record" class="record">
    view cell(member, field) {
      match field {
        "name" => <MemberName name={member.name} is_me={member.is_me}/>
        "next_place" => "{member.next_place.map(wording.ordinal) else "Left"}"
        "by_week" => {
          <span class="marks">
            for i, week in shown.weeks {
              if member.marks.get(i) is some(mark) { <MarkDot mark={mark} day={week.day}/> }
            }
          </span>
        }
        else => "{@table.cell_text(member, field)}"
      }
    }
  </data_table.Table>
  if shown.members.size > 10 { <data_table.Footer table={@table}/> }
}

view WeekList(weeks: [WeekSummary], mine: MemberRecord?) {
  if weeks.is_empty() {
    <p class="empty">"No harvest has been divided this season."</p>
  }
  <ul class="list weeks">
    for i, week in reverse weeks {
      <li>
        if mine?.marks.get(i) is some(mark) { <MarkDot mark={mark} day={week.day}/> }
        <div>
          <a href="/season/weeks/{week.id}">{locale.date(week.day, :long)}</a>
          <small>
            "{week.units.with_noun("pick", "picks")} for {week.baskets.with_noun("member", "members")}"
          </small>
        </div>
      </li>
    }
  </ul>
}
