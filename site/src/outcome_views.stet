// A division, seen three ways: by basket, by turn and by crop.
import widgets/tabs
import ../../src/division { FirstChoice }
import ../../src/outcome { Basket, CropTotal, Outcome }
import ./attendance_views { MemberName }
import ./produce_views { CropPicture }
import ./turn_table { TurnTable }
import ./wording

table Angle | label: Str {
  baskets   | "Baskets"
  turns     | "Turn by turn"
  totals    | "Crop totals"
}

// `mark` is drawn at the foot of each basket.
pub view OutcomeTabs(shown: Outcome, mark: view(Basket)) {
  var angle = Angle.baskets

  <tabs.Tabs
    id="outcome"
    aria-label="The division"
    items={Angle.all}
    selected={@angle}
    on.select={@angle = value}
  >
    view label(tab) { {tab.label} }
  </tabs.Tabs>
  <tabs.Panel id="outcome" class="stack">
    match @angle {
      :baskets => <ol class="baskets">
        for basket in shown.baskets { <BasketCard basket={basket}>mark(basket)</BasketCard> }
      </ol>
      :turns => <TurnTable shown={shown}/>
      :totals => <ul class="tiles totals">
        for total in shown.totals key total.crop.id { <TotalTile total={total}/> }
      </ul>
    }
    <LeftOver totals={shown.totals}/>
  </tabs.Panel>
}

view BasketCard(basket: Basket, children: view()) {
  <li class="card" class.mine={basket.is_me}>
    <div class="owner">
      <span class="rank">{basket.place}</span>
      <h3><MemberName name={basket.name} is_me={basket.is_me}/></h3>
      <small class="muted">"{wording.misses(basket.misses_before)} before"</small>
    </div>
    <ul class="portions">
      for portion in basket.portions key portion.crop.id {
        <li>
          <span>"{portion.crop.picture.emoji} {portion.crop.name}"</span>
          <strong>{wording.portion(portion)}</strong>
        </li>
      }
      if basket.portions.is_empty() { <li class="muted">"Nothing this week"</li> }
    </ul>
    <div class="row"><FirstChoiceBadge first_choice={basket.first_choice}/>children()</div>
  </li>
}

view FirstChoiceBadge(first_choice: FirstChoice) {
  match first_choice {
    :received => <span class="badge success">"Got first choice"</span>
    :missed => <span class="badge warning">"Missed first choice"</span>
    :not_picked => <span class="badge">"Ranked none of this harvest"</span>
  }
}

view TotalTile(total: CropTotal) {
  <li>
    <CropPicture picture={total.crop.picture}/>
    <div>
      <strong>{total.crop.name}</strong>
      <small>
        "{total.picked - total.left_over} of {wording.amount(total.picked, total.crop.unit)} shared"
      </small>
    </div>
  </li>
}

view LeftOver(totals: [CropTotal]) {
  live spare = totals
    .filter(it => it.left_over > 0)
    .map(it => "{it.crop.name} ({wording.amount(it.left_over, it.crop.unit)})")

  if not @spare.is_empty() {
    <p class="alert">
      "Left over, since nobody who came wanted any more of it: {@spare.join(", ")}"
    </p>
  }
}
