// Plays back her attempt on the rig that's being built.
import ./game
import ./rules/aim
import ./rules/attempt { Attempt }
import ./rules/verdict { Worst }
import ./rules/web { Web }
import ./sound

const feet_per_second = 13.0

pub type Phase = rigging | walking | ended

pub var phase = Phase.rigging

// How far along her route she is. While rigging, it's where the player is trying her weight.
pub var feet = 0.0

pub live forecast = Attempt.of(game.level, game.plan)
pub live route_feet = (@forecast?.steps.size else 1) - 1
pub live step = @feet.floor().to_int_clamped(0, @route_feet)
pub live outcome = if @phase == :ended { @forecast?.verdict.outcome } else { none }

// The figures come from whole steps, so that they always agree with the verdict.
pub live shown = match @forecast {
  some(forecast) => forecast.steps[@step].web
  none => web.hang(game.level, game.plan)
}

// Each anchor's worst. The list is empty if she has no route.
pub live worsts: List<Worst> = match @forecast {
  some(forecast) =>
    List.filled_by(game.level.anchors.size, anchor => verdict.worst_on(forecast.steps, anchor))
  none => []
}

// What's left of the web once an overloaded anchor has torn out.
pub live wreck: Web? = match (@outcome, @forecast) {
  (some(:overloaded(anchor)), some(forecast)) => {
    stance = forecast.last_step().spot.stance(game.plan)
    web.hang(game.level, game.plan, stance: stance, near: @shown, torn: anchor)
  }
  else => none
}

pub live grips = aim.grips(game.level, @shown)
pub live touched = flags_touched_in(if @phase == :rigging { 0 } else { @step + 1 })
pub live in_reach = flags_touched_in(@route_feet + 1)

fn flags_touched_in(step_count: Int) -> List<Bool> {
  whole = @forecast else return List.filled(game.level.flags.size, false)
  List.filled_by(game.level.flags.size, flag => verdict.is_touched(whole.steps[..step_count], flag))
}

// The web as it hangs between one whole step and the next, so that she moves smoothly.
pub fn web_in_stride() -> Web {
  if @forecast is some(forecast) and @phase == :walking and @step < @route_feet {
    stance = forecast.steps[@step + 1].spot.stance(game.plan, short_by: F64(@step + 1) - @feet)
    return web.hang(game.level, game.plan, stance: stance, near: @shown)
  }

  @shown
}

// Sends her across, or calls her back if she's on her way.
pub fn toggle() {
  @phase = if @phase == :walking or @forecast is none { :rigging } else { :walking }
  @feet = 0.0
}

pub fn try_weight_at(foot: Int) {
  @phase = :rigging
  @feet = F64(foot)
}

pub fn reset() { try_weight_at(0) }

// After a mishap her weight stays where it happened, so the player can watch a repair take effect.
pub fn return_to_rigging() {
  if @phase == :rigging and @forecast is not none { return }
  try_weight_at(if @outcome is some(:overloaded(_) | :hit_rock | :sank) { @step } else { 0 })
}

task advance {
  run while @phase == :walking

  var last_frame = await Window.next_frame()
  loop {
    now = await Window.next_frame()

    // A hidden tab gets no frames, so a long gap counts as a short one.
    stride(min(now - last_frame, 250.0) / 1000.0)
    last_frame = now
  }
}

fn stride(seconds: F64) {
  ending = @forecast?.verdict else return
  flags_before = @touched
  @feet = min(@feet + feet_per_second * seconds, F64(ending.last))
  if @touched != flags_before { sound.chime(@touched.count(it => it)) }
  if @step < ending.last { return }
  @phase = :ended
  sound.announce(ending.outcome)
  if ending.outcome == :crossed { game.record_win() }
}
