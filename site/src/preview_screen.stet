// Where a steward looks the division over, and confirms it.
import calls
import locale
import router
import widgets/dialog
import ../../src/dividing { Preview }
import ./layout { Shell }
import ./outcome_views { OutcomeTabs }

view PreviewScreen() at "/harvest/preview" in Shell {
  live readiness = await Server.dividing.preview()

  <title>"Preview the division"</title>
  match @readiness {
    :ready(preview) => <ReadyToConfirm preview={preview}/>
    :not_ready(reason) => {
      <h1>"Preview the division"</h1>
      <div class="empty"><p>{reason}</p><a href="/harvest">"Back to the harvest"</a></div>
    }
  }
}

view ReadyToConfirm(preview: Preview) {
  live decision = calls.deciding_on(preview.proposal)

  fn confirm() {
    detail = "Members will see their baskets, and any misses go on the record. It can't be undone."
    if await dialog.confirm("Confirm this division?", detail, accept: "Confirm") {
      await Server.dividing.confirm(@decision.seen)
      router.push("/season/weeks/{preview.proposal.week_id}")
    }
  }

  <header>
    <hgroup>
      <h1>"Preview the division"</h1>
      <p>
        "For {locale.date(preview.proposal.day, :full)}. It follows answers and rankings until you confirm."
      </p>
    </hgroup>
    <div class="row">
      <a class="button ghost" href="/harvest">"Back"</a>
      <button class="primary" on.click={await confirm()}>"Confirm the division"</button>
    </div>
  </header>
  if preview.proposal.starts_season {
    <p class="alert">"This week starts a new season, so everyone begins with no misses."</p>
  }
  <OutcomeTabs shown={preview.outcome}/>
}
