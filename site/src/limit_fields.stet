// A ranked crop's limit and tick, which are saved as they're entered.
import ../../share/limits { Limit, Most }
import ../../src/crops { Crop }
import ../../src/rankings

pub view LimitFields(crop: Crop, saved: Limit?) {
  // A tab's calls are saved in order, so this is where they'll end up.
  live limit = {
    var shown = saved
    for call in Server.rankings.change_limit.pending {
      if call.args.crop_id == crop.id { shown = limits.changed(shown, call.args.change) }
    }

    shown
  }

  // A number is saved as its box is left, which may be by a press on the tick.
  var is_typing = false
  var is_refused = false

  fn enter(typed: Str) {
    if typed.is_blank() {
      Server.rankings.change_limit(crop.id, :clear)
    } else if read_most(typed) is some(most) {
      Server.rankings.change_limit(crop.id, :set(most))
    } else {
      @is_refused = true
    }
  }

  <div class="limit">
    <label>
      "Limit"
      <input
        aria-label="Limit for {crop.name}, in {crop.unit.plural}"
        inputmode="numeric"
        placeholder="none"
        value={@limit.map(it => "{it.most}") else ""}
        on.beforeinput={
          @is_typing = true
          @is_refused = false
        }
        on.change={enter(value)}
        on.blur={@is_typing = false}
      />
      {crop.unit.plural}
    </label>
    <label>
      <input
        type="checkbox"
        aria-label="I'll take extras of {crop.name}"
        disabled={@limit is none and not @is_typing}
        checked={@limit?.takes_extras else false}
        on.change={Server.rankings.change_limit(crop.id, :take_extras(checked))}
      />
      "I'll take extras"
    </label>
    if @is_refused {
      <small class="field-error" role="alert">
        "Enter a whole number from 1 to 99, or leave it blank for no limit."
      </small>
    }
  </div>
}

fn read_most(typed: Str) -> Most? { Most.of(try typed.trim().to_int()) }
