// A member's first screen: whether they're coming, what's been picked, and who starts where.
import icons { Icon }
import locale
import ../../src/account
import ../../src/baskets { WeekReport }
import ../../src/this_week { PickedCrop, ThisWeek }
import ./attendance_views { StartingOrder, as_last_tapped }
import ./layout { Shell }
import ./produce_views { CropPicture }
import ./week_screen { BasketBanner }
import ./wording

view HomeScreen() at "/" in Shell {
  live open_week = await Server.this_week.get()
  live recent = await Server.baskets.recent()
  live me = await Server.account.me()
  var today = locale.local_date(Clock.now())

  // A basket that's still to be collected comes before the next week.
  live waiting = @recent.filter(report => @today is some(day) and report.day >= day)

  <title>"This week"</title>
  for report in @waiting key report.id { <DatedBasket report={report}/> }
  if @open_week is some(week) and @today is some(day) and week.day < day {
    <p class="alert warning">
      "This pickup day has passed, but its harvest hasn't been divided yet."
    </p>
  }
  if @open_week is some(week) {
    <OpenWeek week={week}/>
  } else {
    <BetweenWeeks is_steward={@me.is_steward}/>
  }
  if @waiting.is_empty() and @recent.last() is some(report) { <DatedBasket report={report}/> }
}

view DatedBasket(report: WeekReport) {
  <BasketBanner report={report} title="Your basket for {locale.date(report.day, :month_and_day)}">
    <a href="/season/weeks/{report.id}">"See everyone's"</a>
  </BasketBanner>
}

view BetweenWeeks(is_steward: Bool) {
  <div class="banner">
    <hgroup>
      <h1>"The next harvest is still growing"</h1>
      <p>"When a steward opens the week, you can say here whether you're coming."</p>
    </hgroup>
    if is_steward {
      <a class="button primary" href="/harvest">"Open the next week"</a>
    } else {
      <a class="button primary" href="/ranking">"Rank the crops"</a>
    }
  </div>
}

view OpenWeek(week: ThisWeek) {
  <Invitation week={week}/>
  <div class="columns">
    <section class="wide">
      <header><h2>"What's been picked"</h2><a href="/ranking">"Change my ranking"</a></header>
      <PickedCrops harvest={week.harvest}/>
    </section>
    <section>
      <h2>"Starting order so far"</h2>
      <StartingOrder everyone={week.everyone}/>
    </section>
  </div>
}

view Invitation(week: ThisWeek) {
  live attendance = week.everyone.first_where(it => it.is_me)?.attendance else :no_answer

  // The buttons don't await their saves, or they would drop taps until those were over.
  live tapped = as_last_tapped(@attendance, Server.this_week.answer.pending_for(week.id)?.is_coming)
  live place = week.everyone.filter(it => it.attendance is :coming).find_where(it => it.is_me)

  <div class="banner">
    <hgroup>
      <p class="eyebrow">"This week's pickup"</p>
      <h1>{locale.date(week.day, :full)}</h1>
      if not week.note.is_blank() { <p>{week.note}</p> }
    </hgroup>
    <div class="answer">
      <div class="row">
        <button
          aria-pressed={@tapped is :coming}
          on.click={Server.this_week.answer(week.id, week.day, true)}
        >
          <Icon name={icons.check}/>"I'm coming"
        </button>
        <button
          aria-pressed={@tapped is :away}
          on.click={Server.this_week.answer(week.id, week.day, false)}
        >
          <Icon name={icons.x}/>"I'm away"
        </button>
      </div>
      <p role="status">
        if @place is some(position) {
          "As things stand, you start {wording.ordinal(position + 1)}."
        } else if @attendance is :away {
          "A week away never counts as a miss."
        } else if week.my_lapsed_answer is some(was) {
          <strong>"The pickup day has moved."</strong>
          " Your answer was for {locale.date(was.day, :month_and_day)}. Are you coming on {locale.date(week.day, :month_and_day)}?"
        } else {
          "Say that you're coming to get a basket."
        }
        if week.answered_for_me is some(steward) { " {steward} answered for you." }
      </p>
    </div>
  </div>
}

view PickedCrops(harvest: [PickedCrop]) {
  if harvest.is_empty() {
    <p class="empty">"The steward hasn't entered the harvest yet."</p>
  } else if harvest.all(it => it.my_rank is none) {
    <p class="alert warning">"You haven't ranked any of these, so your basket would be empty."</p>
  }
  <ul class="tiles picked">
    for it in harvest key it.crop.id {
      <li>
        <CropPicture picture={it.crop.picture}/>
        <div>
          <strong>{it.crop.name}</strong><small>{wording.amount(it.picked, it.crop.unit)}</small>
          if it.my_limit is some(limit) {
            <small>
              "Your limit is {limit.most}{if limit.takes_extras { ", and you'll take extras" } else { "" }}."
            </small>
          }
        </div>
        if it.my_rank is some(rank) {
          <span class="badge" class.primary={rank == 1}>"{wording.ordinal(rank)} choice"</span>
        }
      </li>
    }
  </ul>
}
