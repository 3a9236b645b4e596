// Where a member ranks the crops that they want.
import icons { Icon }
import extra/sortable { Sortable }
import ../../share/limits { Limit }
import ../../src/crops { Crop }
import ../../src/rankings
import ../../src/this_week { PickedCrop }
import ./layout { Shell }
import ./limit_fields { LimitFields }
import ./produce_views { CropPicture }
import ./wording

view RankingScreen() at "/ranking" in Shell {
  live mine = await Server.rankings.mine()
  live open_week = await Server.this_week.get()
  live harvest = @open_week?.harvest else []

  <title>"My ranking"</title>
  <header>
    <hgroup>
      <h1>"My ranking"</h1>
      <p>
        "On each turn you get one unit of the highest crop here that's left, up to any limit that you set. Your list carries over from week to week."
      </p>
    </hgroup>
  </header>
  <div class="columns">
    <section class="wide">
      <h2>"What I'd like, best first"</h2>
      if @mine.ranked.is_empty() {
        <p class="empty">"You haven't ranked anything, so your basket would be empty."</p>
      } else {
        <p class="muted explanation">
          "A limit is the most that you want in a week, and blank means no limit. Tick “I'll take extras” to be offered more once everyone has had enough."
        </p>
        <RankedCrops saved={@mine.ranked} limits={@mine.limits} harvest={@harvest}/>
        <p class="muted">
          "Changes are saved as you go, and never affect a week that's been confirmed."
        </p>
      }
    </section>
    <section>
      <h2>"Not on my list"</h2>
      if @mine.unranked.is_empty() {
        <p class="empty">"There are no more crops to add."</p>
      } else {
        <ul class="tiles unranked">
          for crop in @mine.unranked { <UnrankedCrop crop={crop} harvest={@harvest}/> }
        </ul>
        <p class="muted">"You're never handed these."</p>
      }
    </section>
  </div>
}

view RankedCrops(saved: List<Crop>, limits: Map<Text, Limit>, harvest: [PickedCrop]) {
  // A row stays where it was dropped while the move is being saved.
  live ranked = {
    var rows = copy saved
    for call in Server.rankings.move.pending {
      show_move(edit rows, call.args.crop_id, call.args.above)
    }

    rows
  }

  <Sortable
    class="ranked"
    items={@ranked}
    id={crop => crop.id}
    name={crop => crop.name}
    label="My ranking"
    on.move={Server.rankings.move(value.id, value.before)}
  >
    view row(crop) {
      position = @ranked.find_where(other => other.id == crop.id) else return
      <RankedCrop
        crop={crop}
        limit={limits.get(crop.id)}
        harvest={harvest}
        rank={position + 1}
        above={@ranked.get(position - 1)?.id}
      />
    }
  </Sortable>
}

fn show_move(edit rows: List<Crop>, crop_id: Str, above: Text?) {
  moved = rows.remove(rows.find_where(crop => crop.id == crop_id) else return)
  rows.insert(rows.find_where(crop => crop.id == above) else rows.size, moved)
}

view RankedCrop(crop: Crop, limit: Limit?, harvest: [PickedCrop], rank: Int, above: Text?) {
  <div class="choice">
    <span class="rank">{rank}</span>
    <CropLabel crop={crop} harvest={harvest}/>
    <button
      class="ghost icon"
      aria-label="Move {crop.name} up"
      disabled={above is none}
      on.click={Server.rankings.move(crop.id, above)}
    >
      <Icon name={icons.arrow_up}/>
    </button>
    <button
      class="ghost icon"
      aria-label="Take {crop.name} off my list"
      on.click={await Server.rankings.remove(crop.id)}
    >
      <Icon name={icons.x}/>
    </button>
    <LimitFields crop={crop} saved={limit}/>
  </div>
}

view UnrankedCrop(crop: Crop, harvest: [PickedCrop]) {
  <li>
    <CropLabel crop={crop} harvest={harvest}/>
    <button
      class="small"
      aria-label="Add {crop.name}"
      on.click={await Server.rankings.add(crop.id)}
    >
      <Icon name={icons.plus}/>"Add"
    </button>
  </li>
}

view CropLabel(crop: Crop, harvest: [PickedCrop]) {
  <CropPicture picture={crop.picture}/>
  <div class="crop-label">
    <strong>{crop.name}</strong>
    if harvest.first_where(it => it.crop.id == crop.id) is some(lot) {
      <small class="muted">"{wording.amount(lot.picked, crop.unit)} picked"</small>
    }
  </div>
}
