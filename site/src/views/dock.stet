// The strip below the picture, which says what has happened or what to do next.
import icons { Icon }
import ../game
import ../progress
import ../rules/attempt { Attempt }
import ../rules/levels
import ../rules/report
import ../rules/verdict
import ../walk
import ./adjuster { Adjuster }

pub view Dock() {
  <div
    class="dock"
    class.won={walk.outcome == :crossed}
    class.ended={walk.phase == :ended}
    role="status"
  >
    if walk.phase == :ended and walk.forecast is some(forecast) {
      <Ending attempt={forecast}/>
    } else {
      <p>{advice()}</p>
    }
    if walk.phase != :walking and walk.outcome != :crossed { <Adjuster/> }
  </div>
}

fn advice() -> Text {
  if walk.phase == :walking {
    "She has touched {flag_count(walk.touched)}."
  } else if game.is_editing {
    "Drag A, B, a rock's tip or a flag, or type its place in feet. Switch to Rig to tie ropes."
  } else if walk.forecast is none {
    warning = if game.plan.spans_gap() { ", and can't pass another anchor" } else { "" }
    "She needs a line from A to B{warning}. Drag between anchors, knots and ropes to tie one."
  } else if verdict.overloaded_anchor(game.level.limits(), walk.shown.loads) is some(anchor) {
    "Anchor {report.anchor_name(anchor)} is over its limit. Add slack, or share its load."
  } else if walk.in_reach.all(it => it) {
    "Her reach covers every flag. Will the anchors hold, and will she clear the rock?"
  } else {
    "The pale band is her reach, and it covers {flag_count(walk.in_reach)}. "
      + if game.selection is none {
        "Pick a rope or a knot to adjust it."
      } else {
        "Keep adjusting."
      }
  }
}

fn flag_count(flags: [Bool]) -> Text {
  "{flags.count(it => it)} of {flags.size.with_noun("flag", "flags")}"
}

view Ending(attempt: Attempt) {
  live written = report.write(game.level, game.plan, attempt, snag: game.own?.why_no_star())

  <hgroup><h3>{@written.title}</h3><p>{@written.detail}</p></hgroup>
  if walk.outcome == :crossed and game.level_index is some(index) { <Onward index={index}/> }
}

view Onward(index: Size) {
  if index + 1 < levels.all.size {
    <button class="primary" on.click={game.open_level(index + 1)}>
      "Next crossing"<Icon name={icons.arrow_right}/>
    </button>
  } else {
    stars = levels.all.count(level => progress.has_star(level))
    <b class="starred">"That's the last peak. You have {stars} of {levels.all.size} stars."</b>
  }
}
