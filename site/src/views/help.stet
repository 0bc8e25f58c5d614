import icons
import widgets/dialog
import widgets/shortcuts
import ../keys
import ./icon_button { IconButton }

pub view Help() {
  var is_open = false

  <IconButton icon={icons.circle_question_mark} label="How to play" on.click={@is_open = true}/>
  if @is_open {
    <dialog.Dialog class="help" aria-label="The rules" on.close={@is_open = false}>
      <h2 tabindex="-1" autofocus>"Rig it so that she can walk it"</h2>
      <ol>
        <li>
          <b>"Tie. "</b>"Drag between anchors, knots and ropes. Ending on a rope makes a knot."
        </li>
        <li><b>"Adjust. "</b>"Pick a rope to change its length, or a knot to slide it along."</li>
        <li>
          <b>"Check. "</b>
          "The pale band is her reach. Try her weight to see the pull on each rope. "
          "Press an anchor's worst to stand her where it takes the most."
        </li>
        <li>
          <b>"Cross. "</b>
          "She has to touch every flag, clear the rock, stay in the picture and overload no anchor."
        </li>
      </ol>
      <p>
        "She takes the shortest way by rope from A to B, and never passes another anchor. "
        "Ropes pull but never push, and a dashed one is slack and carries nothing."
      </p>
      <p>
        "“New crossing” lets you set one of your own. Get her across it, and you can copy its link "
        "for a friend."
      </p>
      <shortcuts.Sheet class="wide-only" commands={keys.commands}/>
      <footer><button class="primary" on.click={@is_open = false}>"Got it"</button></footer>
    </dialog.Dialog>
  }
}
