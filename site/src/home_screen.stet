// A member's first screen.
import ../../src/crops
import ./layout { Shell }

view HomeScreen() at "/" in Shell {
  live grown = await Server.crops.list()

  <h1>"The garden grows {@grown.size.with_noun("crop", "crops")}"</h1>
}
