// A way to tie ropes for someone who can't drag.
import ../game
import ../rules/aim { Grip }
import ../walk

live labels = walk.grips.map(grip => grip.label(game.plan))

fn grip_called(label: Str) -> Grip? { walk.grips[try @labels.find_where(other => other == label)] }

pub view TieForm() {
  var from = "anchor A"
  var to = "anchor B"

  fn tie() {
    game.tie(grip_called(@from) else return, grip_called(@to) else return)
  }

  <details class="tie-form">
    <summary>"Tie without dragging"</summary>
    <form on.submit={tie()}>
      <HoldChoice label="From" choice={edit @from}/>
      <HoldChoice label="To" choice={edit @to}/>
      <button disabled={@from == @to or not @labels.has(@from) or not @labels.has(@to)}>
        "Tie"
      </button>
    </form>
  </details>
}

view HoldChoice(label: Str, edit choice: Text) {
  <select aria-label={label} value={edit @choice}>
    // What was chosen may have been removed or resized since.
    if not @labels.has(@choice) { <option value={@choice}>"choose…"</option> }
    for option in @labels { <option value={option}>{option}</option> }
  </select>
}
