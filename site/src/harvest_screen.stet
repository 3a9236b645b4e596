// Where a steward opens the week, and enters what's been picked.
import calls { Seen }
import locale
import widgets/dialog
import ../../share/produce { Count }
import ../../src/baskets
import ../../src/this_week
import ../../src/weeks { HarvestLine, WeekPlan }
import ./attendance_views { RollCallList }
import ./crop_forms { AddCropButton }
import ./entering
import ./layout { Shell }
import ./produce_views { CropPicture }
import ./week_forms { EditWeekDialog, OpenWeekForm }

view HarvestScreen() at "/harvest" in Shell {
  live open_week = await Server.weeks.plan()
  live roll_call = await Server.this_week.roll_call()
  live latest = await Server.baskets.latest()
  live answers = @roll_call?.lines.count(it => it.member.attendance is not :no_answer) else 0

  <title>"Harvest"</title>
  if @open_week is some(plan) {
    <WeekHeader plan={plan} answers={@answers}/>
    <div class="columns">
      <section class="wide">
        <header><h2>"What's been picked"</h2><AddCropButton class="ghost small"/></header>
        <HarvestSheet plan={plan} key={plan.id}/>
      </section>
      <section>
        <h2>"Who's coming"</h2>
        if @roll_call is some(roll_call) {
          <RollCallList roll_call={roll_call} key={roll_call.week_id}/>
        }
      </section>
    </div>
  } else {
    <header>
      <hgroup>
        <h1>"Open the next week"</h1>
        <p>"Members can then say whether they're coming, and you can enter the harvest."</p>
      </hgroup>
    </header>
    <OpenWeekForm latest={@latest}/>
  }
}

view WeekHeader(plan: WeekPlan, answers: Int) {
  live decision = calls.deciding_on(plan)
  var is_editing = false

  fn cancel() {
    is_sure = await dialog.confirm(
      "Cancel this week?",
      "Its harvest and answers are forgotten, and nobody gets a miss.",
      accept: "Cancel it",
      decline: "Keep it",
      is_destructive: true,
    )
    if is_sure { await Server.weeks.cancel(@decision.seen) }
  }

  <header>
    <hgroup>
      <h1>"This week's harvest"</h1><p>"For pickup on {locale.date(plan.details.day, :full)}"</p>
    </hgroup>
    <div class="row">
      <button on.click={@is_editing = true}>"Edit details"</button>
      <button class="ghost" on.click={await cancel()}>"Cancel the week"</button>
    </div>
  </header>
  if @is_editing {
    <EditWeekDialog plan={plan} answers={answers} on.close={@is_editing = false}/>
  }
}

view HarvestSheet(plan: WeekPlan) {
  if plan.harvest.is_empty() {
    <p class="empty">"There are no crops to count yet." <a href="/crops">"Choose some"</a></p>
  }
  <ul class="tiles">
    for line in plan.harvest key line.crop.id { <CountTile week_id={plan.id} line={line}/> }
  </ul>
  <div class="row next-step">
    <p class="muted">"Each count is saved when you leave its box."</p>
    <a class="button primary end" href="/harvest/preview">"Preview the division"</a>
  </div>
}

view CountTile(week_id: Str, line: HarvestLine) {
  live entries = entering.entries(line)
  live unsaved =
    Server.weeks.set_count.pending.last_where(it => it.args.seen.value.crop.id == line.crop.id)
  live picked = @unsaved?.args.count else line.picked

  // The box doesn't show a new count while it's being typed in.
  var typed_over: Seen<HarvestLine>? = none

  fn save(typed: Str) {
    count = read_count(typed) else fail calls.invalid("Enter a number from 0 to 999.")
    await @entries.save(
      @typed_over.take() else @entries.seen,
      (seen, screen) => await Server.weeks.set_count(week_id, seen, screen, count),
    )
  }

  <li>
    <CropPicture picture={line.crop.picture}/>
    <div><strong>{line.crop.name}</strong><small>{line.crop.unit.plural}</small></div>
    <input
      aria-label="{line.crop.name}, in {line.crop.unit.plural}"
      inputmode="numeric"
      placeholder="none"
      value={if @picked > 0 { "{@picked}" } else { "" }}
      on.beforeinput={if @typed_over is none { @typed_over = @entries.seen }}
      on.change={await save(value)}
    />
  </li>
}

fn read_count(typed: Str) -> Count? {
  if typed.is_blank() { 0 } else { Count.of(try typed.trim().to_int()) }
}
