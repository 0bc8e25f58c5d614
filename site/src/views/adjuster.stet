// The buttons for the rope or knot that's selected in the picture.
import icons
import ../game
import ../rules/rig { Point }
import ./icon_button { IconButton }

pub view Adjuster() {
  match game.selection {
    some(:rope(index)) => <RopeAdjuster index={index}/>
    some(:knot(knot)) if game.plan.rope_through(knot) is none => <div class="adjuster">
      <div>
        <small>"Only ends meet at knot {knot.label()}"</small><b>"Adjust its ropes to move it"</b>
      </div>
    </div>
    some(:knot(knot)) => <KnotAdjuster knot={knot}/>
    none => {}
  }
}

view RopeAdjuster(index: Size) {
  rope = game.plan.ropes.get(index) else return

  <div class="adjuster">
    <Nudge feet={-5} label="Shorten by 5 ft">"−5"</Nudge>
    <Nudge feet={-1} label="Shorten by 1 ft">"−1"</Nudge>
    <div><small>"Rope {rope.label()}"</small><b>"{rope.feet} ft"</b></div>
    <Nudge feet={1} label="Lengthen by 1 ft">"+1"</Nudge>
    <Nudge feet={5} label="Lengthen by 5 ft">"+5"</Nudge>
    <IconButton icon={icons.trash_2} label="Remove this rope" on.click={game.remove(index)}/>
  </div>
}

view KnotAdjuster(knot: Point) {
  index = game.plan.rope_through(knot) else return
  (before, after) = (game.plan.ropes[index], game.plan.ropes[index + 1])
  (back, ahead) = (before.from.label(), after.to.label())

  <div class="adjuster">
    <Nudge feet={-1} label="Slide 1 ft toward {back}">"toward {back}"</Nudge>
    <div><small>"Slide knot {knot.label()}"</small><b>"{before.feet} | {after.feet} ft"</b></div>
    <Nudge feet={1} label="Slide 1 ft toward {ahead}">"toward {ahead}"</Nudge>
  </div>
}

view Nudge(feet: Int, label: Str, children: view()) {
  <button aria-label={label} on.click={game.nudge(feet)}>children()</button>
}
