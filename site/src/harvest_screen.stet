// Where a steward opens the week, and enters what's been picked.
import calls
import editing { Draft }
import locale
import router
import widgets/dialog
import widgets/toasts
import ../../src/baskets
import ../../src/crops { Crop }
import ../../src/this_week
import ../../src/weeks { WeekPlan }
import ./attendance_views { RollCall }
import ./crop_forms { AddCropButton }
import ./layout { Shell }
import ./produce_views { CropPicture }
import ./week_forms { EditWeekDialog, OpenWeekForm }

view HarvestScreen() at "/harvest" in Shell {
  live open_week = await Server.weeks.plan()
  live gathering = await Server.this_week.get()
  live latest = await Server.baskets.latest()
  live grown = await Server.crops.list()

  <title>"Harvest"</title>
  if @open_week is some(plan) {
    <WeekHeader plan={plan}/>
    <div class="columns">
      <section class="wide">
        <header><h2>"What's been picked"</h2><AddCropButton class="ghost small"/></header>
        <HarvestForm plan={plan} grown={@grown}/>
      </section>
      <section>
        <h2>"Who's coming"</h2>
        if @gathering is some(week) { <RollCall week_id={week.id} everyone={week.everyone}/> }
      </section>
    </div>
  } else {
    <header>
      <hgroup>
        <h1>"Open the next week"</h1>
        <p>"Members can then say whether they're coming, and you can enter the harvest."</p>
      </hgroup>
    </header>
    <OpenWeekForm latest={@latest}/>
  }
}

view WeekHeader(plan: WeekPlan) {
  live decision = calls.deciding_on(plan)
  var is_editing = false

  fn cancel() {
    is_sure = await dialog.confirm(
      "Cancel this week?",
      "Its harvest and answers are forgotten, and nobody gets a miss.",
      accept: "Cancel it",
      decline: "Keep it",
      is_destructive: true,
    )
    if is_sure { await Server.weeks.cancel(@decision.seen) }
  }

  <header>
    <hgroup>
      <h1>"This week's harvest"</h1><p>"For pickup on {locale.date(plan.details.day, :full)}"</p>
    </hgroup>
    <div class="row">
      <button on.click={@is_editing = true}>"Edit details"</button>
      <button class="ghost" on.click={await cancel()}>"Cancel the week"</button>
    </div>
  </header>
  if @is_editing {
    <EditWeekDialog plan={plan} on.close={@is_editing = false}/>
  }
}

view HarvestForm(plan: WeekPlan, grown: [Crop]) {
  var draft = Draft.of(plan.harvest)
  live is_saved = @draft.value() == plan.harvest

  <form
    edits={edit @draft}
    key={plan.id}
    on.submit={
      await Server.weeks.set_harvest(plan.id, form)
      toasts.show("The harvest is saved.", kind: :success)
    }
  >
    if grown.is_empty() {
      <p class="empty">"There are no crops to count yet." <a href="/crops">"Choose some"</a></p>
    }
    <ul class="tiles">
      for i, line in @draft.lines {
        crop = grown.first_where(it => it.id == line.crop_id.value()) else continue
        <li>
          <CropPicture picture={crop.picture}/>
          <div><strong>{crop.name}</strong><small>{crop.unit.plural}</small></div>
          <input
            aria-label="{crop.name}, in {crop.unit.plural}"
            inputmode="numeric"
            placeholder="none"
            value={edit @draft.lines[i].picked}
          />
        </li>
      }
    </ul>
    <footer>
      <button class.primary={not @is_saved}>"Save the harvest"</button>
      // A preview goes by what's saved, so it would leave out counts that have only been typed.
      <button
        type="button"
        class.primary={@is_saved}
        disabled={not @is_saved}
        on.click={router.push("/harvest/preview")}
      >
        "Preview the division"
      </button>
    </footer>
  </form>
}
