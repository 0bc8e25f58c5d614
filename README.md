# A Web Between Peaks

A rigging puzzle in eight levels, and as many more as players set for each other. Knot ropes together in midair, so that a highliner's own weight lowers her to each flag without overloading an anchor.

It's a web page written in Stet, and drawn on a 2D canvas. Stet's pages are experimental, and this one has been tried only in Chromium.

    stet run --watch    # serves the page, with Node 22.15 or later
    stet test           # needs Chromium
    stet prove
    stet release        # writes the site to site/dist

## How to play

1. **Tie.** Drag between anchors, knots and ropes. A drag that starts or ends on a rope makes a knot.
2. **Adjust.** Pick a rope to change its length, or a knot to slide it.
3. **Check.** The pale band is her reach, and a flag turns gold once the band covers its middle. "Try her weight" stands her anywhere on the route, while colors show the pull on every rope. The table of anchors shows the worst that each would take, and pressing that figure stands her there.
4. **Cross.** She has to touch every flag and reach B. Using little rope earns a star.

Each level has a hint and a rig that works, and the page asks before it puts that rig in place of yours. The help lists the keys, and "Tie without dragging" needs no pointer. The browser keeps your rigs and best crossings. Undo goes back up to 1,000 changes, as far as when you opened the level or another tab rigged or edited it.

## Crossings of your own

**Setting.** "New crossing" adds one to "My crossings", laid out like First Light. Switch between "Rig" and "Edit". While editing, type in the fields, or drag A, B, a rock's tip or a flag. Numbers are whole, and places are in feet across and down.

- The name has 1 to 30 characters, counted as Unicode code points once the spaces around it are dropped. The supply is 50 to 400 ft, the wind up to 50 mph either way, and an anchor's limit 50 to 1,000 lb.
- A lies 15 to 40 across, B 80 to 105, and both 20 to 60 down. Each takes its peak along.
- There are up to six more rocks, which are spires or horns. Any tip may carry an anchor, which takes the next letter and holds 300 lb at first. Anchors are at least 5 ft apart.
- There are one to six flags, right of A and left of B, numbered from left to right and then downward.
- Tips and flags lie 5 to 115 across and 5 to 70 down. Rocks and flags may overlap.

An edit that breaks one of these, or sets the supply below what's cut, is refused with its reason. Ropes keep their lengths and ties when things move. Removing an anchor, or its rock, removes its ropes as the player would, from the top of the table down. Later anchors move up a letter, and keep their ropes. Undo and Redo cover edits and rigging together, and a drag is one step. Their keys do the same in the editor's fields, unless something is half typed. Then Undo's key drops that typing, and Redo's does nothing. The place of a new flag or rock is half typed until it's added.

**Sharing.** The setter's win on the least rope, the earlier of equals, sets the star and is the hint's rig. Until then there's neither, and "Copy link" says why it can't. Any edit but renaming withdraws the star, hint, best and link. Undoing it brings them back, but typing the old number again doesn't. An edit that changes nothing withdraws nothing, and nor does undoing some rigging or a new name.

A friend starts with nothing tied, so a setter's win earns no star in two cases:

1. The supply is less than the distance from A to B, rounded up to a whole foot.
2. The rig has a knot, while A and B are the only anchors.

The report then gives the first reason that applies, no best or hint is set, and any earlier star stays. While there's no star, "Copy link" gives the reason that applies to the rig that's up. Beyond these two checks, "can be won" means by the hint's rig.

The link holds the whole crossing after its `#`, so no server sees it. If the browser won't copy it, the page shows it. Opening it adds the crossing with an empty rig, to play but not to edit, even in the setter's own browser. The same link again just opens it, while a link that was copied after a new name or a better win is another crossing. A friend's wins set only their best, and they can pass the same link on. A link is refused, with a notice, if it's damaged, breaks a limit or has a blank name, if its rig doesn't get her across on exactly the star's length, or if that win would earn no star.

**Keeping.** The browser keeps each of these crossings apart, with its own rig and best, even where names match. Deleting one asks first. One that can't be read, or has a blank name, is left out of the list, and costs no other. A saved star is dropped if its rig would no longer earn it, and the rig that's up stays. A friend's copy that loses its star keeps their best, but has no hint or link. These crossings don't count toward the eight stars.

## The rules, and how they're checked

Three things go for every rule below:

- **A crossing is judged in steps,** one at each whole foot of her route. Nothing between two steps is checked, so she can pass through rock or an overload there. Of two anchors that go over within one step, the one that's named may have gone second.
- **The proofs take each step's measurements as given.** Where she is, each anchor's load, and whether she touches rock or a flag are only tested.
- **What the page does with a rule is only tested,** unless the table says otherwise. That means acting on the thing that was picked, showing the right figures, words and colors, Undo, and saving and reading back.

| Rule | Proved | Only tested |
|-|-|-|
| Ropes pull but never push, and a slack rope carries nothing | A rope's pull is never negative, and is zero when it's slack. By the formula that's used, a rope pulls once it's stretched by 0.001 ft, and never pushes its ends apart | How hard a taut rope pulls |
| The whole web settles under her weight and the wind | No load is read until the solver finds that the forces on her and on every knot cancel, to within 0.01 lb. That's checked on every call | That the solver always gets there, and adds up the right forces. A separate sum checks it on generated rigs, and on webs of 12 knots |
| Cut lengths and rope left total the supply, in whole feet | Every rig keeps that total, through every edit too. Rigging never changes the supply, and a change that's refused leaves the rig as it was | That each level gets its own rig |
| A tie does what the player asked | A tie is refused just when its two places are the same or already on one rope, or it needs a 13th knot or more rope than is left. The reason that's given is true. Otherwise the new rope joins those places, and other ropes change only by being knotted there. No two ropes join the same two points | The length that's cut for a new rope |
| So does adjusting or removing a rope | A rope takes any length from 1 ft that the supply allows. A knot in a rope slides by just the feet asked for, if that leaves a foot on each side. Neither reties anything, or changes another rope's length. Removing a rope gives back at least its length | Which ropes go and which stay when one is removed, and which knots come out |
| Pressing a knot never takes hold of a rope | Nothing | All of it, round each knot's rim in windows from 360 to 3,200 pixels wide, and on a knot that has fallen |
| She takes the shortest way by rope from A to B | Any route that she takes leads from A to B along the rig's ropes, and passes no other anchor | That a route is found if there is one, that it's the shortest, and which of two equally short ones it is |
| A failed crossing names the first anchor overloaded, and where she stood | She stops at the first step with an overload, with rock, or with her feet below the picture. If several come at once, they count in that order. The anchor that's named is over its limit at that step. If several are, it's the one whose worst is most pounds over, or the earlier letter of two. She gets across exactly when every step is safe and every flag is touched | That the steps are the whole feet of her route, in order, and that each anchor is held to its own limit |
| "Try her weight" shows each worst at its spot, and never more anywhere else | An anchor's worst is its greatest load at any step, and its spot is the first step with that load | That the table, the slider and the report agree on it |
| A report never names a side of a flag that she didn't pass on | If her shoulders start left of a flag and end right of it, the word is "above" only if they went straight over it, and "below" only if they went straight under. A pass through its very middle may count as either | That she starts left of every flag and ends right of it, and which pass decides if she goes both over and under |
| The hint's rig doesn't replace yours unasked | If you have tied a different rig, the page replaces it with the hint's only after a yes to a question | What the question says, that a yes does bring the hint's rig, and that Undo brings yours back |
| A player's crossing keeps to the limits | Every such crossing does, whether it's new, edited, read from a save or taken from a link. None has a blank name. A layout within the limits always passes their check | That an edit changes what was asked, and is refused for no other cause, with the right reason. Turning a layout into peaks, rocks and numbered flags |
| A crossing that's shared or accepted can be won, star and all | The hint's rig fits the supply, and gets her across on just the star's length. That's checked whenever a star is set, read from a save or taken from a link. No crossing has a star if its supply is less than the distance from A to B, or if the star's rig has a knot and there's no third anchor. A setter's win takes the star exactly when neither of those applies and it's the first or uses less rope, and a friend's never does. An edit that changes the layout withdraws it. A crossing can be shared exactly when it has a star | That nothing counts until she's sent, that a star outlasts rigging and reloads, that Undo brings it back, and a friend's best. That such a supply is enough for the page to tie A to B, that a good star is kept when it's read back, and the words of the reasons. **Beyond those two checks, nothing says that the friend can tie a winning rig by hand** |
| The friend gets exactly what the setter set | A link's text reads back as the setter's name, layout, star and rig. A crossing that's accepted from it has just those, with nothing tied and no best, and can't be edited or renamed | That a good link is accepted and a damaged one refused, that the same link is listed once, and that the crossing stays locked after it's played or reloaded |
| An edit loses no rope, and moves none to a different anchor | An edit that removes no anchor keeps every rope's length and ties, and every anchor's letter. If an anchor goes, the other anchors keep their order and limits, and none ends up with more ropes than it had | If an anchor goes, which ropes go with it, and that the rest keep their lengths and their anchors. Generated edits compare that with removing the ropes by hand |
| A refused edit or link changes nothing, and no crossing changes another | A refused edit or name leaves the crossing and its rig as they were. The page deletes a crossing only after a yes to a question | That a refused link changes nothing, that the right crossing is deleted, and that no crossing changes another, even with matching names, two tabs or a spoiled save |

The two proofs about a yes to a question rest on Stet's experimental model of a page. Some of those about pulls and flags leave out distances of over a million feet.

The proofs say nothing of a call that panics, as one would if a web didn't settle within 2,000 rounds of the solver. No rig is known to cause a panic, and a search for the slowest to settle found none that takes 300 rounds. If an edit or a change to a rig did cause one, the page is written to undo that change before saving it, but no test covers this. Nor would it help with the webs that are only drawn, between two steps and after an anchor tears out.

Tests also show that each level and its star can be won, and that only the first can be won with a single rope. Page tests read back the tables, the reports and some pixels of the picture. They also check that an overload's report fits a window of 1280 by 800 without moving "Send her across". Nothing checks what the sounds sound like, and no test has a browser that won't copy a link.

## What the brief left open

- She takes the shortest way by rope from A to B, and passes no other anchor. If the only line does pass one, the page says that she can't. She climbs where it's too steep to walk.
- Of two equally short ways to B, or to a knot, she takes the one whose last rope is shorter. If those match, she takes the one whose rope before that is longer, and so on back, shorter and longer by turns. If two branches match all the way back to their fork, she leaves it by the rope that's higher in the table of ropes when each has an even number of ropes, and otherwise by the lower.
- The web is settled at each whole foot of her route. She has no momentum, and nothing between those feet is judged: not loads, rock or flags. She touches a flag whose middle is within 2.5 ft of her shoulders at one of them, so the pale band narrows or breaks where she swings far in one step. So she can swing past a flag or clip rock between two steps, and of two anchors that go over within one step, the one that's named may have gone second.
- An anchor's load is the vector sum of its ropes' pulls, rounded to a pound. It holds exactly its limit.
- An anchor's worst is the greatest load that "Try her weight" shows for it on her whole route, even past rock, the valley or an overload. Of equal loads, the earliest counts. It's red when it's over the limit, and reads "–" when there's no route.
- The report names the first anchor overloaded, even if one that still holds there would later go further over its limit. She stops at the first foot where any anchor is over. Of those that are over there, the report names the one whose worst is most pounds over its limit, or the earlier letter of two, and that one tears out in the picture. The report ends with that anchor's worst and its spot, unless the worst is at that same foot.
- A crossing also fails if she misses a flag or runs into rock, and the report then says that every anchor held. Rock within 8 ft of A or B does her no harm, and ropes pass in front of rock.
- She sinks into the valley, and the crossing fails, at the first whole foot where her feet are lower than the picture's bottom edge, 75 ft from its top. Exactly on the edge is safe. The report says where she stood, and that every anchor held.
- If several things go wrong at one step, an overload is reported first, then rock, then the valley. After any of these, the picture shows where it happened, and her weight stays there while you mend the rig. "Try her weight" still covers the whole route.
- The report says that she passed "above" a missed flag if the dotted path of her shoulders runs over the flag's middle, and otherwise "below". If the path goes straight over or under it more than once, the pass nearest the flag decides, and the earlier of two that are equally near.
- She weighs 150 lb. The web's own weight and windage are in its knots, at 2 lb each. A rope stretches 1% for each 400 lb.
- A knot uses no rope, and a web has at most 12. Only one rope may join the same two points, and none may run from a rope's end to a place along it. So no knot can be tied where A and B are the only anchors, as on First Light. Rope that's left with no anchor to hang from goes back in the supply.
- A knot slides along the first two neighbors in the table of ropes that run into it and out of it, such as A–1 and 1–B, even if they were cut separately. Removing the last other rope from the knot joins those two into one, unless a rope already joins their far ends. A knot with no such pair doesn't slide, and says so when it's picked.
- Ropes and knots never hide a flag's number. Flags hang in front of ropes, and a knot that would cover a number is drawn just beside it. An anchor can hide one, with its dial or its figures.
- Pointing anywhere on a knot, as it's drawn, means that knot, for a click and for either end of a drag. Where knots or anchors are drawn over each other, the nearest middle wins. A new rope is cut to where the knot really hangs, and the ring that marks a knot is drawn there.
- Only each level's latest rig is saved, and not the one that earned its star, apart from a setter's. A saved rig that no longer suits its level opens empty, with no notice. One unreadable value in the save of the eight levels resets all eight, and its text is kept only under the key "progress.unread".

## The code

In site/src, rules/ has the physics and the puzzle, with no vars or views. Its tying.stet and passing.stet only define words for the claims. draw/ paints and views/ has the markup. The files beside them hold the page's state.

The page uses Stet's look, icons, data_table, undo, dialog, menus, toasts, tabs, tooltips and shortcuts. It leaves out extra/zoomable and extra/gestures, since they take a drag for panning, and here a drag draws a rope or moves a place. The editor's tables have plain fields, and not data_table's grid, which checks a row by itself, where these limits depend on the whole crossing.
