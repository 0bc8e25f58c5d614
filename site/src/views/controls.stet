// The row of controls below the picture.
import icons { Icon }
import ../walk

pub view Controls() {
  <div class="controls">
    <button class="primary go" disabled={walk.forecast is none} on.click={walk.toggle()}>
      if walk.phase == :walking {
        <Icon name={icons.square}/>
        "Stop"
      } else {
        <Icon name={icons.footprints}/>
        "Send her across"
      }
    </button>
    <label for="weight">"Try her weight"</label>
    <input
      id="weight"
      type="range"
      min="0"
      max={walk.route_feet}
      value={walk.step}
      disabled={walk.forecast is none}
      on.input={walk.try_weight_at(value)}
    />
    <span class="distance">"{walk.step} of {walk.route_feet} ft"</span>
  </div>
}
