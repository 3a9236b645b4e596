// The ways to add a crop or edit one.
import editing { Draft }
import widgets/dialog
import ../../share/produce { Picture, Unit }
import ../../src/crops { Crop, CropDetails }
import ./layout { Field }

pub view AddCropButton(...button) {
  var is_adding = false

  <button type="button" on.click={@is_adding = true} ...>"Add a crop"</button>
  if @is_adding { <NewCropDialog on.close={@is_adding = false}/> }
}

view NewCropDialog(on.close) {
  var draft = Draft<CropDetails>.blank()

  <dialog.Dialog aria-label="New crop" on.close={on.close()}>
    <form
      edits={edit @draft}
      key={1}
      on.submit={
        _ = await Server.crops.add(form)
        await on.close()
      }
    >
      <h2>"A new crop"</h2>
      <CropFields crop={edit @draft} on.cancel={on.close()}/>
    </form>
  </dialog.Dialog>
}

pub view EditCropDialog(crop: Crop, on.close) {
  var draft = Draft.of(CropDetails { name: crop.name, unit: crop.unit, picture: crop.picture })

  <dialog.Dialog aria-label="Edit a crop" on.close={on.close()}>
    <form
      edits={edit @draft}
      key={crop.id}
      on.submit={
        await Server.crops.update(crop.id, form)
        await on.close()
      }
    >
      <h2>"Edit a crop"</h2>
      <CropFields crop={edit @draft} on.cancel={on.close()}/>
    </form>
  </dialog.Dialog>
}

view CropFields(edit crop: Draft<CropDetails>, on.cancel) {
  <Field label="Name" value={edit @crop.name} required autocomplete="off"/>
  <label>
    "Counted in"
    <select value={edit @crop.unit}>
      for unit in Unit.all { <option value={unit.name}>{unit.plural}</option> }
    </select>
  </label>
  <fieldset class="pictures">
    <legend>"Picture"</legend>
    for picture in Picture.all {
      <label>
        <input
          type="radio"
          class="sr-only"
          aria-label={picture.name}
          value={picture}
          checked={edit @crop.picture}
        />
        {picture.emoji}
      </label>
    }
  </fieldset>
  <footer>
    <button type="button" on.click={on.cancel()}>"Cancel"</button>
    <button class="primary">"Save crop"</button>
  </footer>
}

const common_crops: List<CropDetails> = [
  CropDetails { name: "Basil", unit: :bunch, picture: :herbs },
  CropDetails { name: "Carrots", unit: :bunch, picture: :carrot },
  CropDetails { name: "Cucumbers", unit: :basket, picture: :cucumber },
  CropDetails { name: "Flowers", unit: :bunch, picture: :flower },
  CropDetails { name: "Garlic", unit: :bunch, picture: :garlic },
  CropDetails { name: "Kale", unit: :bunch, picture: :greens },
  CropDetails { name: "Onions", unit: :bunch, picture: :onion },
  CropDetails { name: "Peppers", unit: :basket, picture: :pepper },
  CropDetails { name: "Potatoes", unit: :basket, picture: :potato },
  CropDetails { name: "Strawberries", unit: :basket, picture: :strawberry },
  CropDetails { name: "Tomatoes", unit: :basket, picture: :tomato },
]

// Lets a new garden fill its list with a few presses.
pub view CommonCrops(grown: [Crop]) {
  live offered = common_crops.filter(
    common => not grown.any(crop => crop.name.equals_no_case_ascii(common.name))
  )

  if not @offered.is_empty() {
    <section>
      <h2>"Do you grow any of these?"</h2>
      <div class="row">
        for crop in @offered key crop.name {
          <button aria-label="Add {crop.name}" on.click={_ = await Server.crops.add(crop)}>
            "{crop.picture.emoji} {crop.name}"
          </button>
        }
      </div>
    </section>
  }
}
