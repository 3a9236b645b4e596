// Where stewards keep the list of what the garden grows.
import calls
import icons { Icon }
import widgets/dialog
import ../../src/crops { Crop }
import ./crop_forms { AddCropButton, CommonCrops, EditCropDialog }
import ./layout { Shell }
import ./produce_views { CropPicture }

view CropsScreen() at "/crops" in Shell {
  live grown = await Server.crops.list()

  <title>"Crops"</title>
  <header>
    <hgroup>
      <h1>"Crops"</h1><p>"Members can rank these, even before they're ready to pick."</p>
    </hgroup>
    <AddCropButton class="primary"/>
  </header>
  if @grown.is_empty() {
    <p class="empty">"Nothing grows here yet. Add the garden's first crop."</p>
  }
  <ul class="tiles crops">
    for crop in @grown { <CropTile crop={crop}/> }
  </ul>
  <CommonCrops grown={@grown}/>
}

view CropTile(crop: Crop) {
  live decision = calls.deciding_on(crop)
  var is_editing = false

  fn remove() {
    detail = "It drops out of everyone's ranking. Past baskets keep it."
    if await dialog.confirm("Remove {crop.name}?", detail, accept: "Remove", is_destructive: true) {
      await Server.crops.remove(@decision.seen)
    }
  }

  <li>
    <CropPicture picture={crop.picture}/>
    <div><strong>{crop.name}</strong><small>"In {crop.unit.plural}"</small></div>
    <button class="ghost icon small" aria-label="Edit {crop.name}" on.click={@is_editing = true}>
      <Icon name={icons.pencil}/>
    </button>
    <button class="ghost icon small" aria-label="Remove {crop.name}" on.click={await remove()}>
      <Icon name={icons.trash}/>
    </button>
    if @is_editing {
      <EditCropDialog crop={crop} on.close={@is_editing = false}/>
    }
  </li>
}
