// A confirmed week: the member's own basket, and then everyone's.
import icons { Icon }
import locale
import ../../src/account
import ../../src/baskets { MyAbsence, MyBasket, WeekReport }
import ./basket_mark { BasketMark, NotCollected }
import ./layout { Shell }
import ./outcome_views { OutcomeTabs }
import ./produce_views { CropPicture }
import ./wording

view WeekScreen(id: Text) at "/season/weeks/{id}" in Shell {
  live report = await Server.baskets.of_week(id)
  live me = await Server.account.me()

  <title>"Baskets for {locale.date(@report.day)}"</title>
  <header>
    <h1>{locale.date(@report.day, :full)}</h1>
    <button class="ghost wide-only screen-only" on.click={Window.print()}>
      <Icon name={icons.printer}/>"Print"
    </button>
  </header>
  <BasketBanner report={@report} title="Your basket"/>
  <OutcomeTabs shown={@report.outcome}>
    view mark(basket) {
      if @report.marks.get(basket.member_id) is some(saved) {
        <BasketMark week_id={id} basket={basket} saved={saved} may_change={@me.is_steward}/>
      }
    }
  </OutcomeTabs>
}

pub view BasketBanner(report: WeekReport, title: Str, children: view()) {
  <div class="banner my-basket screen-only">
    <hgroup>
      <h2>{title}</h2>
      <p class="verdict">{report.mine.map(verdict) else no_basket(report.my_absence)}</p>
    </hgroup>
    if report.mine?.is_uncollected == true { <NotCollected/> }
    children()
    if report.mine is some(mine) {
      <ul class="tiles">
        for position, choice in mine.choices key choice.portion.crop.id {
          portion = choice.portion
          if portion.count == 0 { continue }
          <li>
            <CropPicture picture={portion.crop.picture}/>
            <div>
              <strong>{portion.crop.name}</strong>
              <small>"{wording.portion(portion)} · {wording.ordinal(position + 1)} choice"</small>
              if choice.reached_limit is some(most) {
                <small>"You reached your limit of {most}."</small>
              }
            </div>
          </li>
        }
      </ul>
      if not report.note.is_blank() { <p class="muted">"From the steward: {report.note}"</p> }
    }
  </div>
}

fn verdict(mine: MyBasket) -> Text {
  start = "You started {wording.ordinal(mine.place)}"
  if mine.is_uncollected {
    return "{start}, but your basket wasn't collected. That counts as a week away, and not a miss."
  }

  favorite = mine.choices.first()?.portion.crop.name
    else return "{start}, but hadn't ranked any of this harvest."
  if mine.first_choice is :missed {
    "{start} and missed your first choice, {favorite}. That counts toward an earlier start."
  } else {
    "{start} and got your first choice, {favorite}."
  }
}

fn no_basket(absence: MyAbsence?) -> Text {
  reason: Text = match absence {
    some(:said_away) => ", because you said that you were away"
    some(:marked_away(steward)) => ", because {steward} marked you away"
    some(:no_answer) => ", because you hadn't answered for that day"
    none => ""
  }

  "You have no basket{reason}. It doesn't count as a miss."
}
