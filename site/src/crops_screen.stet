// Where stewards keep the list of what the garden grows.
import ../../share/produce { Picture, Unit }
import ../../src/crops
import ./layout { Field, Shell }

view CropsScreen() at "/" in Shell {
  live grown = await Server.crops.list()

  <title>"Crops"</title>
  <header>
    <h1>"Crops"</h1>
  </header>
  <ul class="list crops">
    for crop in @grown {
      <li>
        {crop.picture.emoji}
        <div><strong>{crop.name}</strong><small>"In {crop.unit.plural}"</small></div>
      </li>
    }
  </ul>
  <form
    class="card"
    on.submit={
      _ = await Server.crops.add(form)
      form.reset()
    }
  >
    <Field label="Name" name="name" required/>
    <label>
      "Counted in"
      <select name="unit">
        for unit in Unit.all { <option value={unit.name}>{unit.plural}</option> }
      </select>
    </label>
    <label>
      "Picture"
      <select name="picture">
        for picture in Picture.all {
          <option value={picture.name}>"{picture.emoji} {picture.name}"</option>
        }
      </select>
    </label>
    <button class="primary">"Add crop"</button>
  </form>
}
