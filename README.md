# A Web Between Peaks

A rigging puzzle in eight levels. Knot ropes together in midair, so that a highliner's own weight lowers her to each flag without overloading an anchor.

It's a web page written in Stet, and drawn on a 2D canvas. Stet's pages are experimental, and this one has been tried only in Chromium.

    stet run --watch    # serves the page, with Node 22.15 or later
    stet test           # needs Chromium
    stet prove
    stet release        # writes the site to site/dist

## How to play

1. **Tie.** Drag between anchors, knots and ropes. A drag that starts or ends on a rope makes a knot.
2. **Adjust.** Pick a rope to change its length, or a knot to slide it.
3. **Check.** The pale band is her reach, and a flag turns gold once the band covers its middle. "Try her weight" stands her anywhere on the route, while colors show the pull on every rope.
4. **Cross.** She has to touch every flag and reach B. Using little rope earns a star.

Each level has a hint and a rig that works. The help lists the keys, and "Tie without dragging" needs no pointer. The browser keeps your rigs and best crossings. Undo goes back as far as when you opened the level.

## The rules, and how they're checked

| Rule | Proved | Only tested |
|-|-|-|
| Ropes pull but never push, and a slack rope carries nothing | A rope's pull is never negative, is zero when it's slack, and is positive once it's stretched by 0.001 ft. It never drives an end away from the other end. (The last two are for spans of up to a million feet.) | That the solver adds those forces up rightly, and finds where they balance |
| Cut lengths and rope left total the supply, in whole feet | Every rig keeps that total, and no change alters its supply. A change that's refused leaves the rig as it was | That the page gives each level its own rig, and shows these figures |
| A failed crossing names the first anchor overloaded, and where she stood | Given what's measured at each step, she stops at the first one with an overload, with rock, or with her feet below the picture. An overload there is always reported, then rock, then the valley, and an anchor that held is never blamed. She succeeds exactly when every step is safe and every flag is touched | Finding her route, measuring where she is, the loads, the rock and her reach, the words of the report, and that the page stops her at that step |
| A report never says that she passed above a flag that she only went under, or below one that she only went over | Nothing | All of it, on generated paths, and on every level as a single line or each rope of the hint's rig is let out |

Tests also show that each level and its star can be won, and that only the first can be won with a single rope. Page tests read back the tables, the reports and some pixels of the picture. Nothing checks what the sounds sound like.

## What the brief left open

- She takes the shortest way by rope from A to B, and passes no other anchor. She climbs where it's too steep to walk.
- Of two equally short ways to B, or to a knot, she takes the one whose last rope is shorter. If those match, she takes the one whose rope before that is longer, and so on back, shorter and longer by turns. If two branches match all the way back to their fork, she leaves it by the rope that's higher in the table of ropes when each has an even number of ropes, and otherwise by the lower.
- The web is settled at each whole foot of her route. She has no momentum, and loads between those feet aren't judged.
- An anchor's load is the vector sum of its ropes' pulls, rounded to a pound. It holds exactly its limit. If several go over at one step, the one that's most pounds over is named, or the earlier letter of two that are equally far over.
- A crossing also fails if she misses a flag or runs into rock, and the report then says that every anchor held. Rock within 8 ft of A or B does her no harm, and ropes pass in front of rock.
- She sinks into the valley, and the crossing fails, at the first whole foot where her feet are lower than the picture's bottom edge, 75 ft from its top. Exactly on the edge is safe. The report says where she stood, and that every anchor held.
- If several things go wrong at one step, an overload is reported first, then rock, then the valley. After any of these, the picture shows where it happened, and her weight stays there while you mend the rig. "Try her weight" still covers the whole route.
- The report says that she passed "above" a missed flag if the dotted path of her shoulders runs over the flag's middle, and otherwise "below". If the path goes straight over or under it more than once, the pass nearest the flag decides, and the earlier of two that are equally near.
- She weighs 150 lb. The web's own weight and windage are in its knots, at 2 lb each. A rope stretches 1% for each 400 lb.
- A knot uses no rope, and a web has at most 12. Only one rope may join the same two points. Rope that's left with no anchor to hang from goes back in the supply.

## The code

In site/src, rules/ has the physics and the puzzle, with no vars or views. draw/ paints and views/ has the markup. The files beside them hold the page's state.

The page uses Stet's look, icons, data_table, undo, dialog, toasts, tabs, tooltips and shortcuts. It leaves out extra/zoomable and extra/gestures, since they take a drag for panning, and here a drag draws a rope.
