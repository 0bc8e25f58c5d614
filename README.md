# A Web Between Peaks

A rigging puzzle in eight levels. Knot ropes together in midair, so that a highliner's own weight lowers her to each flag without overloading an anchor.

It's a web page written in Stet, and drawn on a 2D canvas. Stet's pages are experimental, and this one has been tried only in Chromium.

    stet run --watch    # serves the page, with Node 22.15 or later
    stet test           # needs Chromium
    stet prove
    stet release        # writes the site to site/dist

## How to play

1. **Tie.** Drag between anchors, knots and ropes. A drag that starts or ends on a rope makes a knot.
2. **Adjust.** Pick a rope to change its length, or a knot to slide it.
3. **Check.** The pale band is her reach, and a flag turns gold once the band covers its middle. "Try her weight" stands her anywhere on the route, while colors show the pull on every rope.
4. **Cross.** She has to touch every flag and reach B. Using little rope earns a star.

Each level has a hint and a rig that works, and the page asks before it puts that rig in place of yours. The help lists the keys, and "Tie without dragging" needs no pointer. The browser keeps your rigs and best crossings. Undo goes back up to 1,000 changes, as far as when you opened the level or another tab changed its rig.

## Open questions for the owner

1. **Should a crossing be judged between whole feet?** On Sky Bridge, with the hint's rig and C–1 at 31 ft, B passes its limit by 1.5 ft and C after it, but the report names C, which is further over at 2 ft. On Night Web, with the hint's rig and 2–B at 41 ft, she clips rock between two steps and wins. On Gale, with A–1 59, 1–B 38 and C–1 37, she swings past flag 3 and misses it. Finer steps would change how some saved rigs end, and the feet that reports give.
2. **Should two ropes that were cut separately ever count as one?** On The Needle's hint, remove 1–B and draw it again from the knot. The knot then slides between C and B, and removing A–1 joins the rest into C–B. Drawn from B, neither happens. To tell them apart, a saved rig would have to record which ropes were cut as one.
3. **Should a rope be allowed from one end of a rope to a place along it?** That's refused as already joined, so no knot can be tied on First Light.
4. **Should equally short routes have a simpler rule** than the one below? It could change how a saved rig ends.
5. **Should more be kept?** Only each level's latest rig is saved, and not the one that earned its star. A saved rig that no longer suits its level, as after a cut in the supply, opens empty with no notice. One unreadable value in the save resets every level, and its text is kept only under the key "progress.unread".

## The rules, and how they're checked

| Rule | Proved | Only tested |
|-|-|-|
| Ropes pull but never push, and a slack rope carries nothing | In every web, a rope's pull is never negative, and is zero when it's slack. The formula for a pull is positive once the rope is stretched by 0.001 ft, and never drives an end away from the other end. (Those two are for spans of up to a million feet.) | How hard a taut rope draws its ends together, and the colors and figures for that |
| The whole web settles under her weight and the wind | No load is read from a web until the forces on her and on every knot, as the solver adds them up, cancel to within 0.01 lb. That holds because the balance is checked on every call | That the solver always finds the balance, and has the right ropes, weights and sums. A separate sum checks her, every knot and every anchor's load, on generated rigs and on webs of 12 knots |
| Cut lengths and rope left total the supply, in whole feet | Every rig keeps that total, and no change alters its supply. A change that's refused leaves the rig as it was | That the page gives each level its own rig, reads a saved one back, and shows these figures |
| A tie does what the player asked | A tie between anchors, knots or places along ropes is refused exactly when they're one place or already on one rope, or the 12 knots or the supply would run out. The reason that's given is true. Otherwise the new rope joins those places, and the others change only by being knotted there. No rig has two ropes between the same two points | Finding the places under the pointer, the length that's cut for them, and the words of a refusal |
| So does adjusting or removing a rope | A rope takes any length from 1 ft that the supply allows. A knot in a rope slides by just the feet asked for, whenever that leaves a foot on each side. Neither reties anything, or changes another rope's length. Removing a rope gives back at least its length | That the page changes the rope or knot that was picked. Which ropes fall, and which knots come out, when a rope is removed |
| She takes the shortest way by rope from A to B | A route that's found leads from A to B along whole ropes of the rig, and passes no other anchor | That one is found if there is one, that it's the shortest, and which of two equally short ones it is |
| A failed crossing names the first anchor overloaded, and where she stood | Every spot that's listed for her route is judged, in order. Given what's measured at each step, she stops at the first one with an overload, with rock, or with her feet below the picture. An overload there is always reported, then rock, then the valley. The anchor that's named is the one most pounds over, or the earlier of two, and one that held is never blamed. She succeeds exactly when every step is safe and every flag is touched | Listing the spots and the level's limits, measuring where she is, the loads, the rock and her reach, the words of the report, and that the page stops her at that step |
| A report never names a side of a flag that she didn't pass on | If the path of her shoulders starts left of a flag and ends right of it, the words for that flag say "above" only if some stride goes straight over it, and "below" only if one goes under. A stride through its very middle, give or take rounding, may count as either. (This is for paths within a million feet of the flag.) | That her path runs from A to B with every flag between them, where her shoulders are, which pass decides if she goes both over and under, and putting the missed flags' words into the report |
| The hint's rig doesn't replace yours unasked | The page puts the hint's rig in place of a different one, that has any rope in it, only after a yes to a question. (This rests on Stet's experimental model of a page.) | What the question says, that a yes does bring the hint's rig, and that Undo brings yours back |

The proofs say nothing of a call that panics. Besides indexes and overflow, three things are checked at run time, and panic if they're false: that a web balances within 2,000 rounds of the solver, that a span's length is from 0.01 ft to a million, and that a verdict gets at least one step, with a load for each anchor. No rig is known to fail these, and a search for the slowest to settle found none that takes 300 rounds. If a change to a rig did fail one, the page would undo it before saving it. No test covers that undoing, and it leaves out the webs that are only drawn, between two steps and after an anchor tears out.

Tests also show that each level and its star can be won, and that only the first can be won with a single rope. Page tests read back the tables, the reports and some pixels of the picture. Nothing checks what the sounds sound like.

## What the brief left open

- She takes the shortest way by rope from A to B, and passes no other anchor. She climbs where it's too steep to walk.
- Of two equally short ways to B, or to a knot, she takes the one whose last rope is shorter. If those match, she takes the one whose rope before that is longer, and so on back, shorter and longer by turns. If two branches match all the way back to their fork, she leaves it by the rope that's higher in the table of ropes when each has an even number of ropes, and otherwise by the lower.
- The web is settled at each whole foot of her route. She has no momentum, and nothing between those feet is judged: not loads, rock or flags. She touches a flag whose middle is within 2.5 ft of her shoulders at one of them, so the pale band narrows or breaks where she swings far in one step.
- An anchor's load is the vector sum of its ropes' pulls, rounded to a pound. It holds exactly its limit. If several go over at one step, the one that's most pounds over is named, or the earlier letter of two that are equally far over.
- A crossing also fails if she misses a flag or runs into rock, and the report then says that every anchor held. Rock within 8 ft of A or B does her no harm, and ropes pass in front of rock.
- She sinks into the valley, and the crossing fails, at the first whole foot where her feet are lower than the picture's bottom edge, 75 ft from its top. Exactly on the edge is safe. The report says where she stood, and that every anchor held.
- If several things go wrong at one step, an overload is reported first, then rock, then the valley. After any of these, the picture shows where it happened, and her weight stays there while you mend the rig. "Try her weight" still covers the whole route.
- The report says that she passed "above" a missed flag if the dotted path of her shoulders runs over the flag's middle, and otherwise "below". If the path goes straight over or under it more than once, the pass nearest the flag decides, and the earlier of two that are equally near.
- She weighs 150 lb. The web's own weight and windage are in its knots, at 2 lb each. A rope stretches 1% for each 400 lb.
- A knot uses no rope, and a web has at most 12. Only one rope may join the same two points. Rope that's left with no anchor to hang from goes back in the supply.
- A knot slides along the first two neighbors in the table of ropes that run into it and out of it, such as A–1 and 1–B, even if they were cut separately. Removing the last other rope from the knot joins those two into one, unless a rope already joins their far ends. A knot with no such pair doesn't slide, and says so when it's picked.

## The code

In site/src, rules/ has the physics and the puzzle, with no vars or views. Its tying.stet and passing.stet only define words for the claims. draw/ paints and views/ has the markup. The files beside them hold the page's state.

The page uses Stet's look, icons, data_table, undo, dialog, toasts, tabs, tooltips and shortcuts. It leaves out extra/zoomable and extra/gestures, since they take a drag for panning, and here a drag draws a rope.
