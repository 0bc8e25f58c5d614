// The strip below the picture, which says what has happened or what to do next.
import icons { Icon }
import ../game
import ../rules/crossing { Crossing }
import ../rules/levels
import ../rules/report
import ../walk

pub view Dock() {
  <div
    class="dock"
    class.won={walk.outcome == :crossed}
    class.ended={walk.phase == :ended}
    role="status"
  >
    if walk.phase == :ended and walk.forecast is some(forecast) {
      <Ending crossing={forecast}/>
    } else {
      <p>{advice()}</p>
    }
  </div>
}

fn advice() -> Text {
  if walk.phase == :walking {
    "She has touched {walk.touched.count(it => it)} of {walk.touched.size.with_noun("flag", "flags")}."
  } else if walk.forecast is none {
    "She needs a line from A to B. Drag between anchors, knots and ropes to tie one."
  } else {
    "The pale band is her reach. Adjust the ropes until it covers each flag, then send her across."
  }
}

view Ending(crossing: Crossing) {
  live written = report.write(game.level, game.plan, crossing)

  <hgroup><h3>{@written.title}</h3><p>{@written.detail}</p></hgroup>
  if walk.outcome == :crossed and game.level_index + 1 < levels.all.size {
    <button class="primary" on.click={game.open(game.level_index + 1)}>
      "Next crossing"<Icon name={icons.arrow_right}/>
    </button>
  }
}
