// The forms that open a week, and change its details.
import editing { Draft }
import widgets/dialog
import ../../src/baskets { WeekReport }
import ../../src/weeks { WeekDetails, WeekPlan }
import ./layout { Field }

// Most weeks are like the one before, so that's what this suggests.
pub view OpenWeekForm(latest: WeekReport?) {
  var draft = Draft<WeekDetails>.blank().preset((edit new) => {
    previous = latest else return
    new.note.set(previous.note)
    if previous.day.plus_days(7) is some(day) { new.day.set(day) }
  })

  <form
    class="card short-form"
    edits={edit @draft}
    key={1}
    on.submit={_ = await Server.weeks.open(form)}
  >
    <WeekFields week={edit @draft}/>
    <footer><button class="primary">"Open the week"</button></footer>
  </form>
}

// `answers` is how many count for the day that's saved.
pub view EditWeekDialog(plan: WeekPlan, answers: Int, on.close) {
  var draft = Draft.of(plan.details)

  <dialog.Dialog aria-label="This week's details" on.close={on.close()}>
    <form
      edits={edit @draft}
      key={plan.id}
      on.submit={
        await Server.weeks.update(plan.id, form)
        await on.close()
      }
    >
      <h2>"This week's details"</h2>
      <WeekFields week={edit @draft}/>
      if @draft.day.value() is some(day) and day != plan.details.day {
        <p class="alert warning" role="alert">
          "If you move the day, {answers.with_noun("answer", "answers")} will stop counting. The harvest's counts stay."
        </p>
      }
      <footer>
        <button type="button" on.click={on.close()}>"Cancel"</button>
        <button class="primary">"Save details"</button>
      </footer>
    </form>
  </dialog.Dialog>
}

view WeekFields(edit week: Draft<WeekDetails>) {
  <Field label="Pickup day" type="date" value={edit @week.day} required/>
  <Field
    label="Note for members"
    value={edit @week.note}
    placeholder="At the shed from 10. Bring a bag."
  />
  <label>
    <input type="checkbox" checked={edit @week.starts_season}/>
    "Start a new season, with no misses"
  </label>
}
